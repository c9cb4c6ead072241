// The choices that answer a question, and what pressing one does.
import ./calendar { Season }
import ./day_parts { DayPart }
import ./memories { Memory }
import ./notebook { Notebook }
import ./photos { Headcount, Thing }
import ./places { Place, Setting }

pub type Choice =
  | season(Season)
  | day_part(DayPart)
  | thing(Thing)
  | headcount(Headcount)
  | setting(Setting)

pub const things_offered: List<Thing> = Thing.all.filter(it => it != :snapshot) + [:snapshot]

// The memory that a choice makes when it's the only answer to its question.
pub fn Choice.alone(self) -> Memory {
  match self {
    :season(season) => :seasons([season])
    :day_part(part) => :day_parts([part])
    :thing(thing) => :things([thing])
    :headcount(headcount) => :headcounts([headcount])
    :setting(setting) => :setting(setting)
  }
}

fn Choice.is_part_of(self, memory: Memory) -> Bool {
  match self {
    :season(season) => memory is :seasons(seasons) and seasons.has(season)
    :day_part(part) => memory is :day_parts(parts) and parts.has(part)
    :thing(thing) => memory is :things(things) and things.has(thing)
    :headcount(headcount) => memory is :headcounts(headcounts) and headcounts.has(headcount)
    :setting(setting) => memory == :setting(setting)
  }
}

pub fn Choice.is_chosen(self, memories: [Memory]) -> Bool {
  memories.any(memory => @is_part_of(memory))
}

// Adds the choice to its question's answer, or takes it back if it's there.
pub fn toggle(edit notebook: Notebook, pressed: Choice) {
  claim pressed.is_chosen(notebook.memories) != pressed.is_chosen(old notebook.memories)
  claim every memory: Memory {
    memory.topic() == pressed.alone().topic()
      or notebook.memories.has(memory) == (old notebook.memories).has(memory)
  }

  claim identical(notebook.landmarks, old notebook.landmarks)
  claim identical(notebook.collection, old notebook.collection)

  if pressed is :setting(_) and pressed.is_chosen(notebook.memories) {
    notebook.forget(:setting)
  } else {
    give(edit notebook, answer_after(pressed, notebook.memories))
  }
}

// Places aren't choices, since they keep the order that they were picked in.
pub fn pick_places(edit notebook: Notebook, places: [Place]) {
  give(edit notebook, :places(places))
}

// An answer lists its choices in the order offered. Indoors and outdoors replace each other.
fn answer_after(pressed: Choice, memories: [Memory]) -> Memory {
  match pressed {
    :season(_) => :seasons(Season.all.filter(it => ends_up_on(:season(it), pressed, memories)))
    :day_part(_) => {
      :day_parts(DayPart.all.filter(it => ends_up_on(:day_part(it), pressed, memories)))
    }
    :thing(_) => :things(things_offered.filter(it => ends_up_on(:thing(it), pressed, memories)))
    :headcount(_) => {
      :headcounts(Headcount.all.filter(it => ends_up_on(:headcount(it), pressed, memories)))
    }
    :setting(setting) => :setting(setting)
  }
}

fn ends_up_on(choice: Choice, pressed: Choice, memories: [Memory]) -> Bool {
  choice.is_chosen(memories) != (choice == pressed)
}

// An answer that lists nothing would rule out every photo, so its question is left unanswered.
fn give(edit notebook: Notebook, answer: Memory) {
  if answer is :seasons([]) | :day_parts([]) | :things([]) | :headcounts([]) | :places([]) {
    notebook.forget(answer.topic())
  } else {
    notebook.remember(answer)
  }
}
