// The notebook, as it's saved in the browser.
import storage
import widgets/toasts
import ./album
import ./family/story
import ./fresh_start
import ./rules/choices { Choice }
import ./rules/memories { Memory, Topic }
import ./rules/notebook { Notebook }
import ./rules/places { Place }

pub const storage_key = "notebook"

live store = storage.slot(storage_key, first_notebook())

pub live book = @store.value
pub live remembered = @book.memories

// Oldest first, each with its name.
pub live landmarks = album.library.occasions.filter_map(occasion => {
  (occasion, try @book.landmarks.get(occasion.id()))
})

task warn_if_unreadable {
  run while @store.is_unreadable

  warning = "Your saved memories, landmarks and hearts couldn't be read, so you're starting afresh."
  toasts.show(warning, kind: :warning, duration: 0s)
}

// A first visit starts with the two landmarks that the father's story needs.
fn first_notebook() -> Notebook {
  var first = Notebook()
  for (day, name) in [(story.moving_day, "the move"), (story.dog_day, "the dog arrived")] {
    first.name(album.occasion_on(day).id(), name) catch _ { panic("the name was refused") }
  }

  first
}

// Every save that this tab makes goes through here, since a fresh start's Undo has to hear of each.
pub fn change<E>(make_change: pure fn(edit Notebook) fails E) fails E {
  @store.change(make_change)
  fresh_start.hear_save(@book)
}

pub fn remember(memory: Memory) { change(it => it.remember(memory)) }

pub fn forget(topic: Topic) { change(it => it.forget(topic)) }

pub fn toggle_choice(choice: Choice) { change(it => choices.toggle(edit it, choice)) }

pub fn pick_places(places: [Place]) { change(it => choices.pick_places(edit it, places)) }

pub fn name(occasion: Int, typed: Str) { change(it => it.name(occasion, typed)) }

pub fn unname(occasion: Int) { change(it => it.unname(occasion)) }
