// Why a photo is in the results, or why it isn't.
import ./day_parts { DayPart, part_of, touches_day_parts }
import ./library { Library }
import ./memories { Memory }
import ./photos { Photo }
import ./search { Search, could_be, is_kept_by, suited_photo_is_left_whole }
import ./spans { Instant, Span, covers, intersect, is_tidy }

pub type Verdict =
  | fits
  // Only these parts of a print's range fit, and only at these times of day.
  | could_fit(parts: List<Span>, times: List<DayPart>)
  | ruled_out_by(List<Memory>)
  // Each memory fits some part of a print's range, but no part fits them all.
  | ruled_out_together

// Whether the photo fits all the memories, supposing that it was taken at this moment.
spec fn fits_at(t: Instant, photo: Photo, memories: [Memory], library: Library) -> Bool {
  every memory in memories { memory.suits(photo) and memory.allows(library, t) }
}

pub fn judge(photo: Photo, memories: [Memory], library: Library) -> Verdict {
  require library.photos.has(photo)

  // The verdict never disagrees with the search.
  claim (result is :fits | :could_fit(_, _)) == could_be(photo, memories, library)
  claim (result is :fits) == (every t: Instant {
    if photo.taken.has(t) { fits_at(t, photo, memories, library) }
  })

  claim if result is :could_fit(parts, times) {
    is_tidy(parts) and every t: Instant {
      (covers(parts, t) and times.has(part_of(t)))
        == (photo.taken.has(t) and fits_at(t, photo, memories, library))
    }
  }

  // No part begins or ends with a day on which only the wrong hours are left.
  claim if result is :could_fit(parts, times) {
    every span in parts {
      times.has(part_of(span.first)) and times.has(part_of(span.last))
    }
  }

  // Every memory that rules the photo out by itself is named, and no other.
  claim every memory: Memory {
    (result is :ruled_out_by(named) and named.has(memory))
      == (memories.has(memory) and not could_be(photo, [memory], library))
  }

  claim if result is :ruled_out_by(named) { not named.is_empty() }

  // A photo whose date is known is never spoken of as a print.
  claim if result is :could_fit(_, _) | :ruled_out_together { photo.is_print() }

  search = Search(library, memories)
  if search.keeps(photo) {
    times = search.day_parts
    parts = day_parts.trim(intersect([photo.taken], search.dates), times)

    proof suited_photo_is_left_whole(library, photo, memories)
    prove every t: Instant {
      (covers(parts, t) and times.has(part_of(t)))
        == (photo.taken.has(t) and fits_at(t, photo, memories, library))
    }

    prove if (every t: Instant { covers(parts, t) == photo.taken.has(t) }) {
      parts == [photo.taken]
    } by {
      spans.whole_span_is_one_piece(parts, photo.taken)
    }

    other_times = DayPart.all.filter(time => not times.has(time))
    is_whole = parts == [photo.taken] and not touches_day_parts(photo.taken, other_times)
    return if is_whole { :fits } else { :could_fit(parts, times) }
  }

  against = memories.filter(memory => not is_kept_by(memory, photo, library))
  if against.is_empty() { :ruled_out_together } else { :ruled_out_by(against) }
}
