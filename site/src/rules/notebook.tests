test "a second thought about a landmark replaces the first, in its place" {
  var notebook = Notebook()
  notebook.remember(:landmark(2, :before))
  notebook.remember(:landmark(7, :before))
  notebook.remember(:landmark(2, :after))
  expect notebook.memories == [:landmark(2, :after), :landmark(7, :before)]
  notebook.forget(:landmark(2))
  expect notebook.memories == [:landmark(7, :before)]
}

test "a name is trimmed, and can't be blank, long or another landmark's" {
  var notebook = Notebook()
  notebook.name(2, "  the move ")
  expect notebook.landmarks.get(2) == "the move"
  expect notebook.name(7, " ") fails NameProblem.blank
  expect notebook.name(7, "é".repeat(41)) fails NameProblem.too_long
  expect notebook.name(7, "The Move") fails NameProblem.taken
  expect notebook.name(7, "the{" ".repeat(40)}move") fails NameProblem.taken
  notebook.name(2, "The Move")
  notebook.name(7, "é".repeat(40))
  notebook.unname(7)
  expect notebook.landmarks.values() == ["The Move"]
}

// Characters that leave no mark on the page.
table Unseen         | text: Str {
  space              | " "
  no_break_space     | "\u{a0}"
  soft_hyphen        | "\u{ad}"
  zero_width_space   | "\u{200b}"
  left_to_right_mark | "\u{200e}"
}

test "a name is judged by what can be seen of it" (unseen: List<Unseen>) {
  var notebook = Notebook()
  notebook.name(2, "the move")
  gap = unseen.map(it => Text(it.text)).join("")
  expect notebook.name(7, gap) fails NameProblem.blank
  expect notebook.name(7, "{gap}the {gap}move{gap}") fails NameProblem.taken
  expect notebook.name(7, each("themove", "the mové", "🐶")) succeeds
}

test "a notebook reads back as it was saved" (memories: List<Memory>) {
  var notebook = Notebook()
  for memory in memories { notebook.remember(memory) }
  notebook.name(2, "the move")
  expect json.decode<Notebook>(json.encode(notebook)) == notebook
}

test "the balloons are still saved as a cradle, which an older page can read" {
  expect json.encode(Memory.things([:balloons])) == `{"things":["cradle"]}`
}

test "the seasons, the places, each person and each landmark are separate topics" {
  var notebook = Notebook()
  first_thoughts: List<Memory> = [:seasons([:winter]), :places([:farm]), :person(:ana, true)]
  second_thoughts: List<Memory> = [
    :seasons([:spring]),
    :places([:lake]),
    :person(:ana, false),
    :person(:joe, false),
    :landmark(2, :after),
  ]

  for memory in first_thoughts + second_thoughts { notebook.remember(memory) }
  expect notebook.memories == second_thoughts
}
