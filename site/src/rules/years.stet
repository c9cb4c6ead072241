// Which of the timeline's years lead to which of the listed occasions.
import ./library { Library, Occasion }
import ./search { Search }

// An occasion can run into a new year, so it counts for the year of each of its likely photos.
pub fn of(occasion: Occasion, search: Search) -> List<Int> {
  claim every year: Int {
    result.has(year)
      == (any photo in occasion.photos { search.keeps(photo) and photo.year() == year })
  }

  occasion.photos.filter(photo => search.keeps(photo)).map(photo => photo.year())
}

// No year with a likely photo is grayed out, and none without one can be pressed.
pub proof fn lead_to_every_likely_photo(library: Library, search: Search, year: Int) {
  claim (any occasion in search.occasions_in(library) { of(occasion, search).has(year) })
    == (any photo in search.photos_in(library) { photo.year() == year })

  listed = search.occasions_in(library)
  prove every photo in search.photos_in(library) {
    any occasion in listed { occasion.photos.has(photo) }
  } by {
    prove listed.sum(occasion => occasion.photos.count_of(photo)) > 0
  }

  prove every occasion in listed {
    every photo in occasion.photos { library.photos.has(photo) }
  }
}
