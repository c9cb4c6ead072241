// The light, the colors and the luck of one scene.
import ../rules/calendar { Season }
import ../rules/photos { Photo }

pub table Light | sky: Literal | haze: Literal | water: Literal | tint: Literal {
  bright        | "#8ecbee"    | "#d8f0fa"     | "#4aa3cf"      | "#00000000"
  overcast      | "#b9c8d6"    | "#e6ebef"     | "#7a9fb5"      | "#7080900f"
  golden        | "#f0a87e"    | "#ffe2a8"     | "#7f93bd"      | "#ff8c3222"
  night         | "#1c2450"    | "#46498a"     | "#27356b"      | "#14184838"
}

pub table Land | ground: Literal | hill: Literal | leaf: Literal | deep_leaf: Literal {
  snowy        | "#f3f7fb"       | "#d5e1ee"     | "#ffffff"     | "#dfe9f3"
  fresh        | "#9bd06f"       | "#b9de94"     | "#f7c3d4"     | "#8cc765"
  lush         | "#74b94f"       | "#9cc96a"     | "#4c9a48"     | "#367f40"
  turning      | "#c2ab58"       | "#cf9e5a"     | "#e98a35"     | "#c4562b"
  faded        | "#b9b58f"       | "#cbc7a6"     | "#8d9b7c"     | "#75846a"
}

// A print whose season isn't known is drawn without one, so that it can't mislead.
pub data Look { season: Season?, light: Light, seed: u32 }

pub fn Look.of(photo: Photo) -> Look {
  moment = photo.taken.middle()
  season = calendar.season_of(moment)
  if photo.is_print() {
    is_sure = calendar.in_seasons(photo.taken, [season]) == [photo.taken]
    return Look { season: if is_sure { season } else { none }, light: :bright, seed: photo.seed }
  }

  is_cloudy = moment / calendar.day % 3 == 0
  Look { season, light: light_at(calendar.hour_of(moment), season, is_cloudy), seed: photo.seed }
}

table light_at(hour: Int, season: Season, is_cloudy: Bool) -> Light {
  0..=5 or 21..=23 | _       | _     => :night
  19..=20          | :summer | _     => :golden
  _                | :summer | _     => :bright
  18..=20          | _       | _     => :night
  16..=17          | _       | _     => :golden
  _                | _       | true  => :overcast
  _                | _       | false => :bright
}

pub fn Look.land(self) -> Land {
  season = @season else return :faded
  match season {
    :winter => :snowy
    :spring => :fresh
    :summer => :lush
    :autumn => :turning
  }
}

// A number from `low` up to `high`, which is always the same for one scene and one `slot`.
pub fn Look.roll(self, slot: Int, low: F64, high: F64) -> F64 {
  var bits = (@seed +% u32.wrap(slot) *% 0x9e3779b9) *% 0x85ebca6b
  bits = (bits ^ (bits >> 15)) *% 0xc2b2ae35
  low + (high - low) * F64(bits >> 24) / 256.0
}
