// Stretches of time, and sets of dates that are made of them.

// Seconds since 1970 on the family's own clock, within the years that the calendar knows.
pub type Instant = Int where -62_167_219_200 <= it <= 253_402_300_799

// Both ends are included, so a span is never empty.
pub data Span { first: Instant, last: Instant } where first <= last

pub fn Span.at(instant: Instant) -> Span { Span { first: instant, last: instant } }

pub fn Span.has(self, instant: Int) -> Bool { @first <= instant <= @last }

pub fn Span.middle(self) -> Instant {
  claim 0 <= (@last - result) - (result - @first) <= 1

  @first + (@last - @first) / 2
}

// The part of this span from `first` to `last`, as a set of dates, which may be empty.
pub fn Span.between(self, first: Int, last: Int) -> List<Span> {
  claim every t: Instant { covers(result, t) == (@has(t) and first <= t <= last) }
  claim result.size <= 1

  (start, end) = (max(first, @first), min(last, @last))
  if start <= end { [Span { first: start, last: end }] } else { [] }
}

pub fn covers(dates: [Span], instant: Instant) -> Bool { dates.any(span => span.has(instant)) }

// The spans are in order with time between them, so no stretch of dates is given in two pieces.
pub spec fn is_tidy(dates: [Span]) -> Bool {
  every later in 0..dates.size {
    every earlier in 0..later { dates[earlier].last + 1 < dates[later].first }
  }
}

// Whether any part of this span is among the dates.
pub fn Span.touches(self, dates: [Span]) -> Bool {
  claim result == (any t: Instant { @has(t) and covers(dates, t) })

  dates.any(other => other.first <= @last and @first <= other.last)
}

pub fn intersect(these: [Span], those: [Span]) -> List<Span> {
  claim every t: Instant { covers(result, t) == (covers(these, t) and covers(those, t)) }
  claim if is_tidy(these) and is_tidy(those) { is_tidy(result) }

  spec are_tidy = is_tidy(these) and is_tidy(those)
  var shared = List<Span>()
  for i, this in these {
    for j, that in those {
      // Each piece so far ends within an earlier span of one list, so the next can't touch it.
      invariant if are_tidy {
        every span in shared {
          (i > 0 and span.last <= these[i - 1].last)
            or (j > 0 and span.last <= min(this.last, those[j - 1].last))
        }
      }

      shared.extend(this.between(that.first, that.last))
    }
  }

  shared
}

// The parts of `bounds` that any of the pieces covers. They may overlap, and be in any order.
pub fn unite(bounds: Span, pieces: [Span]) -> List<Span> {
  claim every t: Instant { covers(result, t) == (bounds.has(t) and covers(pieces, t)) }
  claim is_tidy(result)

  gaps(bounds, gaps(bounds, pieces))
}

fn gaps(bounds: Span, pieces: [Span]) -> List<Span> {
  claim every t: Instant {
    covers(result, t) == (bounds.has(t) and not covers(pieces, t))
  }

  claim is_tidy(result)

  var left: List<Span> = [bounds]
  for piece in pieces {
    earlier = bounds.between(bounds.first, piece.first - 1)
    later = bounds.between(piece.last + 1, bounds.last)
    left = intersect(left, earlier + later)
  }

  left
}

// Tidy dates that make up exactly one span are that span.
pub proof fn whole_span_is_one_piece(dates: [Span], whole: Span) {
  require is_tidy(dates) and every t: Instant { covers(dates, t) == whole.has(t) }
  claim dates == [whole]

  // If the first piece stopped short, the next would have to begin a second later, which isn't
  // tidy.
  if dates[0].last < whole.last { prove covers(dates, dates[0].last + 1) }
}
