// The notebook, as it's saved in the browser.
import storage
import ./album
import ./family/story
import ./rules/memories { Memory, Topic }
import ./rules/notebook { Notebook }

live store = storage.slot("notebook", first_notebook())

pub live book = @store.value
pub live remembered = @book.memories

// Oldest first, each with its name.
pub live landmarks = album.library.occasions.filter_map(occasion => {
  (occasion, try @book.landmarks.get(occasion.id()))
})

// A first visit starts with the two landmarks that the father's story needs.
fn first_notebook() -> Notebook {
  var first = Notebook()
  for (day, name) in [(story.moving_day, "the move"), (story.dog_day, "the dog arrived")] {
    first.name(album.occasion_on(day).id(), name) catch _ { panic("the name was refused") }
  }

  first
}

pub fn remember(memory: Memory) { @store.change(it => it.remember(memory)) }

pub fn forget(topic: Topic) { @store.change(it => it.forget(topic)) }

pub fn start_from(memories: [Memory]) {
  @store.change(it => {
    it.forget_all()
    for memory in memories { it.remember(memory) }
  })
}
