// What a thing in the picture, such as a snowman, says about the date.
import ./calendar { Season, season_of }
import ./photos { Photo, Thing, extent }
import ./spans { Instant, Span, covers }

spec fn could_be_from(photo: Photo, season: Season) -> Bool {
  any t: Instant { photo.taken.has(t) and season_of(t) == season }
}

// A thing is only seen from its first photo to its last, in a season that one of them could be
// from.
pub spec fn could_be_seen(thing: Thing, photos: [Photo], t: Instant) -> Bool {
  has_begun = any photo in photos { photo.thing == thing and photo.taken.first <= t }
  goes_on = any photo in photos { photo.thing == thing and t <= photo.taken.last }
  is_in_season = any photo in photos { photo.thing == thing and could_be_from(photo, season_of(t)) }

  has_begun and goes_on and is_in_season
}

pub fn dates_of(thing: Thing, photos: [Photo]) -> List<Span> {
  claim every t: Instant { covers(result, t) == could_be_seen(thing, photos, t) }

  showing = photos.filter(photo => photo.thing == thing)
  if showing.is_empty() { return [] }
  seasons = Season.all.filter(season => showing.any(photo => touches_season(photo, season)))
  calendar.in_seasons(extent(showing), seasons)
}

fn touches_season(photo: Photo, season: Season) -> Bool {
  claim result == could_be_from(photo, season)

  not calendar.in_seasons(photo.taken, [season]).is_empty()
}
