// Which of the timeline's years lead to which of the listed occasions.
import ./library { Library, Occasion }
import ./search { Search }

// The years that an occasion counts for.
pub fn of(occasion: Occasion, search: Search) -> List<Int> {
  claim every year: Int {
    result.has(year)
      == (any photo in occasion.photos { search.keeps(photo) and photo.year() == year })
  }

  [occasion.year()]
}

// No year with a likely photo is grayed out, and none without one can be pressed.
pub proof fn lead_to_every_likely_photo(library: Library, search: Search, year: Int) {
  claim (any occasion in search.occasions_in(library) { of(occasion, search).has(year) })
    == (any photo in search.photos_in(library) { photo.year() == year })
}
