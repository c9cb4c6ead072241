import ../family/camera
import ./samples { small_library, the_move }
import ./search { Search }

test "true answers close in on any photo within a dozen questions" {
  library = Library(camera.all_photos())
  wanted = library.photos[each(0, 1234, 2900, 4321, 5697)]
  var notebook = Notebook(), likely = copy library.photos
  while next_occasion(library, likely, notebook, []) is some(occasion) {
    if occasion.photos.has(wanted) { return }
    is_earlier = wanted.taken.first < occasion.span().first
    notebook.remember(:landmark(occasion.id(), if is_earlier { :before } else { :after }))
    search = Search(library, notebook.memories)
    likely.retain(photo => search.keeps(photo))
    expect likely.has(wanted) and notebook.memories.size <= 12
  }

  expect likely.size < 60
}

test "an occasion that was passed isn't asked about again" {
  library = small_library()
  expect next_occasion(library, library.photos, Notebook(), [])?.id() == 5
  expect next_occasion(library, library.photos, Notebook(), [4, 5, 6, 7])?.id() == the_move
  expect next_occasion(library, [], Notebook(), []) is none
}

test "a landmark is preferred, if it splits the photos fairly" {
  library = small_library()
  var notebook = Notebook()
  notebook.name(the_move, "the move")
  notebook.name(6, "the beach")
  expect next_occasion(library, library.photos, notebook, [])?.id() == 6
}
