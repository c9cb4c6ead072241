// The occasions that surely came just before and just after another.
import ./library { Library, Occasion }

spec fn is_wholly_before(earlier: Occasion, later: Occasion) -> Bool {
  every this in earlier.photos {
    every that in later.photos { this.taken.last < that.taken.first }
  }
}

// The latest dated occasion that ends before this one's range starts.
pub fn before(library: Library, occasion: Occasion) -> Occasion? {
  claim if result is some(found) {
    library.occasions.has(found) and not found.is_prints() and is_wholly_before(found, occasion)
  }

  claim every other in library.occasions {
    if not other.is_prints() and is_wholly_before(other, occasion) {
      result is some(found) and other.span().last <= found.span().last
    }
  }

  start = occasion.span().first
  library.occasions
    .filter(other => not other.is_prints() and other.span().last < start)
    .max_by(other => (other.span().last, other.span().first))
}

// The earliest dated occasion that starts after this one's range ends.
pub fn after(library: Library, occasion: Occasion) -> Occasion? {
  claim if result is some(found) {
    library.occasions.has(found) and not found.is_prints() and is_wholly_before(occasion, found)
  }

  claim every other in library.occasions {
    if not other.is_prints() and is_wholly_before(occasion, other) {
      result is some(found) and found.span().first <= other.span().first
    }
  }

  end = occasion.span().last
  library.occasions
    .filter(other => not other.is_prints() and other.span().first > end)
    .min_by(other => (other.span().first, other.span().last))
}
