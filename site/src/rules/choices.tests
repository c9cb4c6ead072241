import ./phrases { phrase }
import ./samples { small_library }

fn after_pressing(presses: [Choice]) -> List<Text> {
  var notebook = Notebook()
  for choice in presses { toggle(edit notebook, choice) }
  notebook.memories.map(memory => phrase(memory, notebook, small_library()))
}

test "an answer reads in the order offered, whichever was pressed first" {
  expect after_pressing([:thing(:snowman), :headcount(:three), :thing(:sled), :headcount(:two)])
    == ["with a sled or a snowman", "with 2 or 3 in it"]
  expect after_pressing([:thing(:snapshot)]) == ["with nothing special"]
  expect after_pressing([:thing(:snapshot), :thing(:wedding), :thing(:ball)])
    == ["with a ball, wedding flowers or nothing special"]
  expect after_pressing([:headcount(:five_or_more), :headcount(:four)]) == ["with 4 or 5+ in it"]
  expect after_pressing([
    :season(:autumn), :day_part(:evening), :season(:winter), :day_part(:morning),
  ]) == ["in winter or autumn", "in the morning or evening"]
}

test "indoors and outdoors replace each other" {
  expect after_pressing([:setting(:indoors), :setting(:outdoors)]) == ["outdoors"]
  expect after_pressing([:setting(:outdoors), :setting(:indoors)]) == ["indoors"]
}

test "pressing a choice again takes it back, and the last one takes the memory" (choice: Choice) {
  expect after_pressing([choice, choice]).is_empty()
  expect after_pressing([:thing(:sled), :thing(:tent), :thing(:sled)]) == ["with a tent"]
}

test "places keep the order that they were picked in, and no places is no memory" {
  var notebook = Notebook()
  pick_places(edit notebook, [:beach, :town])
  expect notebook.memories == [:places([:beach, :town])]
  pick_places(edit notebook, [])
  expect notebook.memories.is_empty()
}
