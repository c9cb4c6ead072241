// The three questions about what's in the picture, and how many photos each choice would leave.
import ./choices { Choice, things_offered }
import ./library { Library }
import ./memories { Memory, Topic }
import ./photos { Headcount }
import ./places { Setting }
import ./search { Search, could_be }

pub table PictureQuestion | title: Str               | topic: Topic {
  things                  | "What else can you see?" | :things
  headcounts              | "How many are in it?"    | :headcounts
  setting                 | "Indoors or outdoors?"   | :setting
}

pub fn PictureQuestion.choices(self) -> List<Choice> {
  claim every choice: Choice {
    result.count_of(choice) == Int(choice.alone().topic() == @topic)
  }

  match self {
    :things => things_offered.map(thing => Choice.thing(thing))
    :headcounts => Headcount.all.map(headcount => Choice.headcount(headcount))
    :setting => Setting.all.map(setting => Choice.setting(setting))
  }
}

pub fn apart_from(topic: Topic, memories: [Memory]) -> List<Memory> {
  claim every memory: Memory {
    result.has(memory) == (memories.has(memory) and memory.topic() != topic)
  }

  memories.filter(memory => memory.topic() != topic)
}

// How many photos fit the other memories and suit the answer. counts.stet ties it to the headline.
pub spec fn count_with(answer: Memory, others: [Memory], library: Library) -> Int {
  library.photos.count(photo => could_be(photo, others, library) and answer.suits(photo))
}

pub data Offer { key choice: Choice, count: Int }

pub fn PictureQuestion.offers(self, memories: [Memory], library: Library) -> List<Offer> {
  claim result.map(offer => offer.choice) == @choices()
  claim every offer in result {
    offer.count == count_with(offer.choice.alone(), apart_from(@topic, memories), library)
  }

  others = apart_from(@topic, memories)
  search = Search(library, others)
  fitting = search.photos_in(library)
  var offers = List<Offer>()
  for choice in @choices() {
    answer = choice.alone()
    count = fitting.count(photo => answer.suits(photo))
    prove count == library.photos.count(photo => search.keeps(photo) and answer.suits(photo))
    offers.push(Offer { choice, count })
  }

  offers
}

pub data OpenQuestion { question: PictureQuestion, offers: List<Offer> }

// What "Jog my memory" asks first: a question that's still open and could narrow the search,
// without its empty choices.
pub fn first_open(
  library: Library,
  memories: [Memory],
  passed: [PictureQuestion],
) -> OpenQuestion? {
  claim if result is some(open) {
    not passed.has(open.question)
      and open.offers.size >= 2
      and every memory in memories { memory.topic() != open.question.topic }
  }

  // No answer leaves the searcher with no photos.
  claim if result is some(open) {
    every offer in open.offers {
      offer.count > 0 and offer.count == count_with(offer.choice.alone(), memories, library)
    }
  }

  for question in PictureQuestion.all {
    is_answered = memories.any(memory => memory.topic() == question.topic)
    if is_answered or passed.has(question) { continue }
    prove apart_from(question.topic, memories) == memories
    offers = question.offers(memories, library).filter(offer => offer.count > 0)
    if offers.size >= 2 { return OpenQuestion { question, offers } }
  }

  none
}
