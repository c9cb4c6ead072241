// Turns the family's diary and shoebox into photo records.
import random { Rng }
import ../rules/calendar { hour, minute }
import ../rules/photos { Person, Photo, Thing }
import ../rules/spans { Span }
import ./diary { Outing }
import ./shoebox { Envelope }
import ./story

// Saved landmarks and collections hold photos' ids, so every visit has to get the same photos.
const seed = 1979

type Camera { rng: Rng, roll: List<Photo> = [] }

pub fn all_photos() -> List<Photo> {
  var camera = Camera { rng: random.new(seed) }
  outings = diary.outings(edit camera.rng)
  for outing in outings { camera.photograph(outing) }
  for envelope in shoebox.envelopes() { camera.scan(envelope) }
  camera.roll
}

// The first shot of an outing has everyone in it, and whatever they came for.
fn Camera.photograph(edit self, outing: Outing) {
  present = outing.invited.filter(person => story.is_in_family(person, outing.day))
  var now = calendar.start_of(outing.day) + outing.hour * hour + @rng.below(hour)
  for shot in 0..outing.shots {
    people = if shot == 0 { copy present } else { @pose(present) }
    thing = if shot == 0 or @rng.chance(0.6) { outing.thing } else { Thing.snapshot }
    scene = @new_scene()
    frames = if @rng.chance(0.1) { @rng.between(3, 7) } else { 1 }
    for _ in 0..frames {
      now += @rng.between(1, 2)
      taken = Span.at(now)
      @roll.push(Photo {
        id: @roll.size + 1,
        taken,
        place: outing.place,
        people,
        thing,
        seed: scene,
      })
    }

    now += @rng.between(minute, 20 * minute)
  }
}

fn Camera.scan(edit self, envelope: Envelope) {
  Envelope { range, place, thing, people } = envelope
  for _ in 0..@rng.between(3, 6) {
    (posed, scene) = (@pose(people), @new_scene())
    @roll.push(Photo { id: @roll.size + 1, taken: range, place, people: posed, thing, seed: scene })
  }
}

fn Camera.pose(edit self, present: [Person]) -> List<Person> {
  count = @rng.between(1, min(present.size, 4))
  @rng.sample(present, count).sorted_by(person => Int(person))
}

fn Camera.new_scene(edit self) -> u32 { u32(@rng.below(1 << 30)) }
