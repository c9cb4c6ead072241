// "Start over" and "Search by this memory", which replace all the memories, and their Undo.
//
// Undo takes away the clues that the fresh start put in, but only those that nobody has touched.
// A clue that's forgotten and then given again looks the same as one that was left alone, so Undo
// can't tell from the notebook as it ends up. It has to hear of every save meanwhile, in any tab.
import browser
import json
import widgets/toasts
import ./notes
import ./rules/memories { Memory }
import ./rules/notebook { Notebook }

data FreshStart { earlier: Notebook, untouched_clues: List<Memory> }

// The fresh start whose Undo is showing.
var undoable: FreshStart? = none

// "Start over" has no clues.
pub action begin(clues: List<Memory>) {
  restart if running

  // If the last fresh start can still be undone, its message goes and the new Undo takes back both.
  var earlier = copy notes.book
  if @undoable.take() is some(last) { earlier.bring_back(last.earlier, last.untouched_clues) }

  notes.change(it => {
    it.forget_all()
    for clue in clues { it.remember(clue) }
  })

  // If every earlier memory is among the clues, nothing was set aside, so no Undo is offered.
  if earlier.memories.all(memory => clues.has(memory)) { return }

  @undoable = FreshStart { earlier, untouched_clues: clues }
  is_undone = await toasts.show_with_button("Your earlier memories were set aside.", "Undo")
  if @undoable.take() is some(start) and is_undone {
    notes.change(it => it.bring_back(start.earlier, start.untouched_clues))
  }
}

// Once a clue has gone, the same memory can only come back as the searcher's own, which Undo keeps.
pub fn hear_save(saved: Notebook) {
  if edit @undoable is some(start) {
    start.untouched_clues.retain(clue => saved.memories.has(clue))
  }
}

// `notes.change` reports this tab's saves. Its slot takes in only the latest of another tab's,
// which isn't all of them if this tab was busy or asleep, so those come from the browser itself.
task hear_other_tabs {
  window.on_storage(save => {
    if save.key != notes.storage_key { return }
    hear_save(json.try_decode<Notebook>(save.new_value else return) else return)
  })
}
