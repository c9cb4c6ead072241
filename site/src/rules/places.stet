// Where the family takes its pictures. Positions are kilometers on a made-up map, and a place
// that's away is one where they stay the night.
pub table Place | label: Str          | at: Str                    | east: Int | north: Int | is_away: Bool {
  flat          | "Canal Street flat" | "at the Canal Street flat" | 0         | 0          | false
  canal         | "The canal"         | "by the canal"             | 1         | 0          | false
  town          | "Old Town"          | "in Old Town"              | 14        | 3          | false
  house         | "Alder Road house"  | "at the Alder Road house"  | 38        | 12         | false
  garden        | "Alder Road garden" | "in the Alder Road garden" | 38        | 12         | false
  common        | "Alder Common"      | "on Alder Common"          | 39        | 13         | false
  school        | "Alder School"      | "at Alder School"          | 40        | 11         | false
  woods         | "Fox Wood"          | "in Fox Wood"              | 52        | 20         | false
  farm          | "Rose's farm"       | "at Rose's farm"           | 110       | -40        | true
  beach         | "Gull Bay"          | "at Gull Bay"              | 190       | 95         | true
  harbor        | "Port Ellery"       | "in Port Ellery"           | 194       | 97         | true
  lake          | "Lake Morrow"       | "at Lake Morrow"           | -85       | 120        | true
  mountains     | "High Tarn"         | "at High Tarn"             | -140      | 260        | true
}

pub type Setting = indoors | outdoors

pub fn Place.setting(self) -> Setting {
  if self is :flat | :house { :indoors } else { :outdoors }
}

const nearby_kilometers = 10

// No two places are between 5 and 13 km apart, so the limit can only be checked apart from the map.
fn is_short_trip(across: Int, up: Int) -> Bool {
  claim result == (across * across + up * up <= 10 * 10)

  across * across + up * up <= nearby_kilometers * nearby_kilometers
}

pub fn Place.is_near(self, other: Place) -> Bool {
  is_short_trip(@east - other.east, @north - other.north)
}
