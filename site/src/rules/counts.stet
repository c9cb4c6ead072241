// Proofs that the choices' counts agree with the headline.
import ./choices { Choice }
import ./library { Library }
import ./memories { Memory }
import ./notebook { Notebook }
import ./photos { Photo }
import ./picture_questions { PictureQuestion, apart_from, count_with }
import ./search { Search, could_be }

pub proof fn count_is_what_answering_leaves(
  library: Library,
  others: [Memory],
  answer: Memory,
  all: [Memory],
) {
  require answer.is_about_picture()
  require every memory: Memory { all.has(memory) == (memory == answer or others.has(memory)) }
  claim library.photos.count(photo => could_be(photo, all, library))
    == count_with(answer, others, library)

  prove every photo in library.photos {
    could_be(photo, all, library) == (could_be(photo, others, library) and answer.suits(photo))
  }
}

spec fn true_choice(question: PictureQuestion, photo: Photo) -> Choice? {
  match question {
    :things => :thing(photo.thing)
    :headcounts => :headcount(try photo.headcount())
    :setting => :setting(photo.place.setting())
  }
}

proof fn only_true_choice_suits(question: PictureQuestion, photo: Photo) {
  claim every choice in question.choices() {
    choice.alone().suits(photo) == (true_choice(question, photo) == choice)
  }
}

pub proof fn photo_suits_just_one_choice(question: PictureQuestion, photo: Photo) {
  require question != :headcounts or not photo.people.is_empty()
  claim question.choices().count(choice => choice.alone().suits(photo)) == 1

  only_true_choice_suits(question, photo)
  if true_choice(question, photo) is some(right) { prove question.choices().count_of(right) == 1 }
}

proof fn photo_suits_answer_by_one_choice(
  notebook: Notebook,
  question: PictureQuestion,
  answer: Memory,
  photo: Photo,
) {
  require notebook.memories.has(answer) and answer.topic() == question.topic
  claim question.choices().count(it => it.is_chosen(notebook.memories) and it.alone().suits(photo))
    == Int(answer.suits(photo))

  only_true_choice_suits(question, photo)
  if true_choice(question, photo) is some(right) {
    prove right.is_chosen(notebook.memories) == answer.suits(photo)
  }
}

pub proof fn chosen_counts_add_up(
  library: Library,
  notebook: Notebook,
  question: PictureQuestion,
  answer: Memory,
) {
  require notebook.memories.has(answer) and answer.topic() == question.topic

  spec others = apart_from(question.topic, notebook.memories)
  spec chosen = question.choices().filter(choice => choice.is_chosen(notebook.memories))
  claim chosen.sum(choice => count_with(choice.alone(), others, library))
    == library.photos.count(photo => could_be(photo, notebook.memories, library))

  count_is_what_answering_leaves(library, others, answer, notebook.memories)
  prove every photo in library.photos {
    chosen.count(choice => choice.alone().suits(photo)) == Int(answer.suits(photo))
  } by {
    photo_suits_answer_by_one_choice(notebook, question, answer, photo)
  }

  // A table of photos against choices has the same total by rows as by columns.
  sum_by_rows_or_columns(
    library.photos,
    chosen,
    (photo, choice) => Int(could_be(photo, others, library) and choice.alone().suits(photo)),
    photo => Int(could_be(photo, others, library) and answer.suits(photo)),
    choice => count_with(choice.alone(), others, library),
  )
}
