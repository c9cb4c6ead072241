// A photo, drawn from its record on a stage of 160 by 120.
import ../family/story
import ../rules/calendar
import ../rules/photos { Person, Photo }
import ./backdrops { Backdrop }
import ./figures { Figure, Head, Pose }
import ./look { Look }
import ./nature { Flurry }
import ./props { Prop }

pub view Scene(photo: Photo) {
  look = Look.of(photo)
  is_indoors = photo.place.setting() == :indoors
  is_mirrored = look.roll(0, 0.0, 1.0) < 0.5

  <svg
    class="scene"
    class.print={photo.is_print()}
    viewBox={framing(photo, look)}
    aria-hidden="true"
  >
    <g transform={if is_mirrored { "matrix(-1 0 0 1 160 0)" } else { "scale(1)" }}>
      <Backdrop place={photo.place} look={look}/>
      <Prop thing={photo.thing} look={look} hue={hue_of_the_day(photo, Person.all.size)}/>
      for i, person in photo.people key person {
        <g transform="translate({standing_place(photo, i)} {106 + Int(person) % 4 * 2})">
          age = story.age_in_years(person, photo.taken.middle())
          <Figure person={person} age={age} pose={pose(photo, look, person, is_indoors)}/>
        </g>
      }
      if not is_indoors {
        <Flurry look={look}/>
        <rect width="160" height="120" fill={look.light.tint}/>
      }
    </g>
  </svg>
}

pub view Portrait(person: Person) {
  <svg class="portrait" viewBox="-12.5 -13 25 25" aria-hidden="true">
    <Head person={person} age={if person is :rose | :joe { 70.0 } else { 30.0 }}/>
  </svg>
}

// The camera comes closer when there's nothing to show but a few people.
fn framing(photo: Photo, look: Look) -> Text {
  is_close = photo.thing == :snapshot and photo.people.size <= 3
  width = look.roll(1, if is_close { 104.0 } else { 150.0 }, 160.0)
  height = width * 0.75
  "{(160.0 - width) * look.roll(2, 0.2, 0.8)} {120.0 - height} {width} {height}"
}

// People stand in a row, and leave the right of the stage to the thing.
fn standing_place(photo: Photo, index: Int) -> F64 {
  middle = if photo.thing == :snapshot { 80.0 } else { 60.0 }
  spacing = min(24.0, 104.0 / F64(photo.people.size))
  middle + spacing * (F64(index) - F64(photo.people.size - 1) / 2.0)
}

// Clothes, kites and scarves keep their colors from one shot to the next. Each person has a
// slot, and the one after theirs is for the photo's thing.
fn hue_of_the_day(photo: Photo, slot: Int) -> F64 {
  F64((photo.taken.first / calendar.day * 47 + slot * 83) % 360)
}

// Arms move from one frame of a burst to the next.
fn pose(photo: Photo, look: Look, person: Person, is_indoors: Bool) -> Pose {
  wave = look.roll(photo.id * 8 + Int(person), 0.0, 1.0)
  Pose {
    season: if is_indoors { none } else { look.season },
    hue: hue_of_the_day(photo, Int(person)),
    arms: 12.0 + 135.0 * wave * wave * wave,
    is_dressed_up: photo.thing == :wedding,
  }
}
