// The notebook, as it's saved in the browser.
import browser
import json
import storage
import widgets/toasts
import ./album
import ./family/story
import ./rules/choices { Choice }
import ./rules/memories { Memory, Topic }
import ./rules/notebook { Notebook }
import ./rules/photos { Photo }
import ./rules/phrases
import ./rules/places { Place }

const storage_key = "notebook"

data FreshStart { earlier: Notebook, untouched_clues: List<Memory> }

live store = storage.slot(storage_key, first_notebook())
var undoable: FreshStart? = none
var just_put_back = Set<Int>()

pub live book = @store.value
pub live remembered = @book.memories
pub live collected = album.library.in_date_order(@book.collection)

// Oldest first, each with its name.
pub live landmarks = album.library.occasions.filter_map(occasion => {
  (occasion, try @book.landmarks.get(occasion.id()))
})

task warn_if_unreadable {
  run while @store.is_unreadable

  warning = "Your saved memories, landmarks and hearts couldn't be read, so you're starting afresh."
  toasts.show(warning, kind: :warning, duration: 0s)
}

// A first visit starts with the two landmarks that the father's story needs.
fn first_notebook() -> Notebook {
  var first = Notebook()
  for (day, name) in [(story.moving_day, "the move"), (story.dog_day, "the dog arrived")] {
    first.name(album.occasion_on(day).id(), name) catch _ { panic("the name was refused") }
  }

  first
}

pub fn remember(memory: Memory) { change_memories(it => it.remember(memory)) }

pub fn forget(topic: Topic) { change_memories(it => it.forget(topic)) }

pub fn toggle_choice(choice: Choice) { change_memories(it => choices.toggle(edit it, choice)) }

pub fn pick_places(places: [Place]) { change_memories(it => choices.pick_places(edit it, places)) }

fn change_memories(change: pure fn(edit Notebook)) {
  @store.change(change)
  note_touched_clues(@book)
}

// The store takes in only the latest of another tab's saves, which isn't all of them if this tab
// was busy or asleep.
task hear_every_save {
  window.on_storage(save => {
    if save.key != storage_key { return }
    note_touched_clues(json.try_decode<Notebook>(save.new_value else return) else return)
  })
}

// Once a clue has gone, the same memory can only come back as the searcher's own, which Undo keeps.
fn note_touched_clues(saved: Notebook) {
  if edit @undoable is some(start) {
    start.untouched_clues.retain(clue => saved.memories.has(clue))
  }
}

// If the last fresh start can still be undone, the new Undo takes back both.
pub action start_from(clues: List<Memory>) {
  restart if running

  var earlier = copy @book
  if @undoable.take() is some(last) { earlier.bring_back(last.earlier, last.untouched_clues) }
  replace_memories(clues)
  if earlier.memories.all(memory => clues.has(memory)) { return }

  @undoable = FreshStart { earlier, untouched_clues: clues }
  is_undone = await toasts.show_with_button("Your earlier memories were set aside.", "Undo")
  if @undoable.take() is some(start) and is_undone {
    change_memories(it => it.bring_back(start.earlier, start.untouched_clues))
  }
}

fn replace_memories(memories: [Memory]) {
  @store.change(it => {
    it.forget_all()
    for memory in memories { it.remember(memory) }
  })
}

pub fn phrase(memory: Memory) -> Text { phrases.phrase(memory, @book, album.library) }

pub fn name(occasion: Int, typed: Str) { @store.change(it => it.name(occasion, typed)) }

pub fn unname(occasion: Int) { @store.change(it => it.unname(occasion)) }

pub fn are_collected(photos: [Photo]) -> Bool {
  photos.all(photo => @book.collection.has(photo.id))
}

pub fn toggle_collected(photos: [Photo]) {
  ids = photos.map(photo => photo.id)
  if are_collected(photos) { put_back(ids) } else { collect(ids) }
}

pub fn collect(ids: [Int]) { @store.change(it => it.collect(ids)) }

// Photos put back while the message is showing join it. Its Undo adds them all again, and so keeps
// any collected meanwhile.
pub action put_back(ids: List<Int>) {
  restart if running

  @store.change(it => it.put_back(ids))
  for id in ids { @just_put_back.add(id) }
  photos = @just_put_back.size.with_noun("photo", "photos")
  if await toasts.show_with_button("Put back {photos}.", "Undo") { collect(@just_put_back.keys()) }
  @just_put_back.clear()
}
