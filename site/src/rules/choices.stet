// The choices that answer a question, and what pressing one does.
import ./memories { Memory }
import ./notebook { Notebook }
import ./photos { Headcount, Thing }
import ./places { Setting }

pub type Choice = thing(Thing) | headcount(Headcount) | setting(Setting)

pub const things_offered: List<Thing> = Thing.all.filter(it => it != :snapshot) + [:snapshot]

// The memory that a choice makes when it's the only answer to its question.
pub fn Choice.alone(self) -> Memory {
  match self {
    :thing(thing) => :things([thing])
    :headcount(headcount) => :headcounts([headcount])
    :setting(setting) => :setting(setting)
  }
}

fn Choice.is_part_of(self, memory: Memory) -> Bool {
  match self {
    :thing(thing) => memory is :things(things) and things.has(thing)
    :headcount(headcount) => memory is :headcounts(headcounts) and headcounts.has(headcount)
    :setting(setting) => memory == :setting(setting)
  }
}

pub fn Choice.is_chosen(self, memories: [Memory]) -> Bool {
  memories.any(memory => @is_part_of(memory))
}

// Adds the choice to its question's answer, or takes it back if it's there.
pub fn toggle(edit notebook: Notebook, pressed: Choice) {
  claim pressed.is_chosen(notebook.memories) != pressed.is_chosen(old notebook.memories)
  claim every memory: Memory {
    memory.topic() == pressed.alone().topic()
      or notebook.memories.has(memory) == (old notebook.memories).has(memory)
  }

  claim identical(notebook.landmarks, old notebook.landmarks)
  claim identical(notebook.collection, old notebook.collection)

  if answer_after(pressed, notebook.memories) is some(answer) {
    notebook.remember(answer)
  } else {
    notebook.forget(pressed.alone().topic())
  }
}

// An answer lists its choices in the order offered, and is none once the last is taken back.
fn answer_after(pressed: Choice, memories: [Memory]) -> Memory? {
  match pressed {
    :thing(thing) => {
      things = things_offered.filter(it => Choice.thing(it).is_chosen(memories) != (it == thing))
      if things.is_empty() { none } else { :things(things) }
    }
    :headcount(headcount) => {
      headcounts =
        Headcount.all.filter(it => Choice.headcount(it).is_chosen(memories) != (it == headcount))
      if headcounts.is_empty() { none } else { :headcounts(headcounts) }
    }
    :setting(setting) => if pressed.is_chosen(memories) { none } else { :setting(setting) }
  }
}
