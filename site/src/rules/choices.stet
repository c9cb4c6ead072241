// The questions about what's in the picture, their choices, and how many photos each would leave.
import ./library { Library }
import ./memories { Memory, Topic }
import ./notebook { Notebook }
import ./photos { Headcount, Photo, Thing }
import ./places { Setting }
import ./search { Search, could_be }

pub table Question | title: Str               | topic: Topic {
  things           | "What else can you see?" | :things
  headcounts       | "How many are in it?"    | :headcounts
  setting          | "Indoors or outdoors?"   | :setting
}

pub type Choice = thing(Thing) | headcount(Headcount) | setting(Setting)

const things_offered: List<Thing> = Thing.all.filter(it => it != :snapshot) + [:snapshot]

pub fn Question.choices(self) -> List<Choice> {
  claim every choice: Choice {
    result.count_of(choice) == Int(choice.alone().topic() == @topic)
  }

  match self {
    :things => things_offered.map(thing => Choice.thing(thing))
    :headcounts => Headcount.all.map(headcount => Choice.headcount(headcount))
    :setting => Setting.all.map(setting => Choice.setting(setting))
  }
}

// The memory that a choice makes when it's the only answer to its question.
pub fn Choice.alone(self) -> Memory {
  match self {
    :thing(thing) => :things([thing])
    :headcount(headcount) => :headcounts([headcount])
    :setting(setting) => :setting(setting)
  }
}

fn Choice.is_part_of(self, memory: Memory) -> Bool {
  match self {
    :thing(thing) => memory is :things(things) and things.has(thing)
    :headcount(headcount) => memory is :headcounts(headcounts) and headcounts.has(headcount)
    :setting(setting) => memory == :setting(setting)
  }
}

pub fn Choice.is_chosen(self, memories: [Memory]) -> Bool {
  memories.any(memory => @is_part_of(memory))
}

// Adds the choice to its question's answer, or takes it back if it's there.
pub fn toggle(edit notebook: Notebook, pressed: Choice) {
  claim pressed.is_chosen(notebook.memories) != pressed.is_chosen(old notebook.memories)
  claim every memory: Memory {
    memory.topic() == pressed.alone().topic()
      or notebook.memories.has(memory) == (old notebook.memories).has(memory)
  }

  claim identical(notebook.landmarks, old notebook.landmarks)
  claim identical(notebook.collection, old notebook.collection)

  if answer_after(pressed, notebook.memories) is some(answer) {
    notebook.remember(answer)
  } else {
    notebook.forget(pressed.alone().topic())
  }
}

// An answer lists its choices in the order offered, and is none once the last is taken back.
fn answer_after(pressed: Choice, memories: [Memory]) -> Memory? {
  match pressed {
    :thing(thing) => {
      things = things_offered.filter(it => Choice.thing(it).is_chosen(memories) != (it == thing))
      if things.is_empty() { none } else { :things(things) }
    }
    :headcount(headcount) => {
      headcounts =
        Headcount.all.filter(it => Choice.headcount(it).is_chosen(memories) != (it == headcount))
      if headcounts.is_empty() { none } else { :headcounts(headcounts) }
    }
    :setting(setting) => if pressed.is_chosen(memories) { none } else { :setting(setting) }
  }
}

pub fn apart_from(topic: Topic, memories: [Memory]) -> List<Memory> {
  claim every memory: Memory {
    result.has(memory) == (memories.has(memory) and memory.topic() != topic)
  }

  memories.filter(memory => memory.topic() != topic)
}

// How many photos fit the other memories and suit the answer. counts.stet ties it to the headline.
pub spec fn count_with(answer: Memory, others: [Memory], library: Library) -> Int {
  library.photos.count(photo => could_be(photo, others, library) and answer.suits(photo))
}

pub data Offer { key choice: Choice, count: Int }

pub fn Question.offers(self, memories: [Memory], library: Library) -> List<Offer> {
  claim result.map(offer => offer.choice) == @choices()
  claim every offer in result {
    offer.count == count_with(offer.choice.alone(), apart_from(@topic, memories), library)
  }

  others = apart_from(@topic, memories)
  search = Search(library, others)
  fitting = search.photos_in(library)
  var offers = List<Offer>()
  for choice in @choices() {
    answer = choice.alone()
    count = fitting.count(photo => answer.suits(photo))
    prove count == library.photos.count(photo => search.keeps(photo) and answer.suits(photo))
    offers.push(Offer { choice, count })
  }

  offers
}
