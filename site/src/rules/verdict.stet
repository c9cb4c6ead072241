// Why a photo is in the results, or why it isn't.
import ./library { Library }
import ./memories { Memory }
import ./photos { Photo }
import ./search { Search }
import ./spans { Span, intersect }

pub type Verdict =
  | fits
  // Only these parts of a print's range fit.
  | could_fit(List<Span>)
  | ruled_out_by(List<Memory>)
  // Each memory fits some part of a print's range, but no part fits them all.
  | ruled_out_together

pub fn judge(photo: Photo, memories: [Memory], library: Library) -> Verdict {
  search = Search(library, memories)
  if search.keeps(photo) {
    parts = intersect([photo.taken], search.dates)
    return if parts == [photo.taken] { :fits } else { :could_fit(parts) }
  }

  against = memories.filter(memory => not Search(library, [memory]).keeps(photo))
  if against.is_empty() { :ruled_out_together } else { :ruled_out_by(against) }
}
