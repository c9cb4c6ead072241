// Collecting photos and putting them back, and the Undo for that.
import widgets/toasts
import ./album
import ./notes
import ./rules/photos { Photo }

// The photos that the message is about, while it's showing.
var just_put_back = Set<Int>()

pub live collected = album.library.in_date_order(notes.book.collection)

pub fn are_collected(photos: [Photo]) -> Bool {
  photos.all(photo => notes.book.collection.has(photo.id))
}

pub fn toggle(photos: [Photo]) {
  ids = photos.map(photo => photo.id)
  if are_collected(photos) { put_back(ids) } else { collect(ids) }
}

pub fn collect(ids: [Int]) { notes.change(it => it.collect(ids)) }

// Photos put back while the message is showing join it. Its Undo adds them all again, and so keeps
// any collected meanwhile.
pub action put_back(ids: List<Int>) {
  restart if running

  notes.change(it => it.put_back(ids))
  for id in ids { @just_put_back.add(id) }
  photos = @just_put_back.size.with_noun("photo", "photos")
  if await toasts.show_with_button("Put back {photos}.", "Undo") { collect(@just_put_back.keys()) }
  @just_put_back.clear()
}
