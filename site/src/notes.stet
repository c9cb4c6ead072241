// The notebook, as it's saved in the browser.
import storage
import widgets/toasts
import ./album
import ./family/story
import ./fresh_start
import ./rules/choices { Choice }
import ./rules/memories { Memory, Topic }
import ./rules/notebook { Notebook }
import ./rules/photos { Photo }
import ./rules/phrases
import ./rules/places { Place }

pub const storage_key = "notebook"

live store = storage.slot(storage_key, first_notebook())
var just_put_back = Set<Int>()

pub live book = @store.value
pub live remembered = @book.memories
pub live collected = album.library.in_date_order(@book.collection)

// Oldest first, each with its name.
pub live landmarks = album.library.occasions.filter_map(occasion => {
  (occasion, try @book.landmarks.get(occasion.id()))
})

task warn_if_unreadable {
  run while @store.is_unreadable

  warning = "Your saved memories, landmarks and hearts couldn't be read, so you're starting afresh."
  toasts.show(warning, kind: :warning, duration: 0s)
}

// A first visit starts with the two landmarks that the father's story needs.
fn first_notebook() -> Notebook {
  var first = Notebook()
  for (day, name) in [(story.moving_day, "the move"), (story.dog_day, "the dog arrived")] {
    first.name(album.occasion_on(day).id(), name) catch _ { panic("the name was refused") }
  }

  first
}

// Every save that this tab makes goes through here, since a fresh start's Undo has to hear of each.
pub fn change<E>(make_change: pure fn(edit Notebook) fails E) fails E {
  @store.change(make_change)
  fresh_start.hear_save(@book)
}

pub fn remember(memory: Memory) { change(it => it.remember(memory)) }

pub fn forget(topic: Topic) { change(it => it.forget(topic)) }

pub fn toggle_choice(choice: Choice) { change(it => choices.toggle(edit it, choice)) }

pub fn pick_places(places: [Place]) { change(it => choices.pick_places(edit it, places)) }

pub fn phrase(memory: Memory) -> Text { phrases.phrase(memory, @book, album.library) }

pub fn name(occasion: Int, typed: Str) { change(it => it.name(occasion, typed)) }

pub fn unname(occasion: Int) { change(it => it.unname(occasion)) }

pub fn are_collected(photos: [Photo]) -> Bool {
  photos.all(photo => @book.collection.has(photo.id))
}

pub fn toggle_collected(photos: [Photo]) {
  ids = photos.map(photo => photo.id)
  if are_collected(photos) { put_back(ids) } else { collect(ids) }
}

pub fn collect(ids: [Int]) { change(it => it.collect(ids)) }

// Photos put back while the message is showing join it. Its Undo adds them all again, and so keeps
// any collected meanwhile.
pub action put_back(ids: List<Int>) {
  restart if running

  change(it => it.put_back(ids))
  for id in ids { @just_put_back.add(id) }
  photos = @just_put_back.size.with_noun("photo", "photos")
  if await toasts.show_with_button("Put back {photos}.", "Undo") { collect(@just_put_back.keys()) }
  @just_put_back.clear()
}
