import ./calendar { Season }
import ./choices { toggle }
import ./clash
import ./day_parts { DayPart }
import ./notebook { Notebook }
import ./photos { Person, Photo, Thing }
import ./samples { Vagueness, at, ids }
import ./spans { Instant, Span, covers }

// A small world, in which photos often share a thing, and dates fall at the ends of seasons.
table Toy | thing: Thing {
  plain   | :snapshot
  sled    | :sled
  tent    | :tent
}

type Crowd = Int where 1 <= it <= 6
type Hours = Int where 0 <= it <= 23
data Shot { pause: Vagueness, vagueness: Vagueness, toy: Toy, crowd: Crowd, is_inside: Bool }
type Shots = List<Shot> where 1 <= it.size <= 10

// With a drift, each shot is that many hours later in the day than the last.
fn library_of(shots: Shots, drift: Hours = 0) -> Library {
  var roll = List<Photo>(), now = at("2016-02-29 23:59:59")
  for i, shot in shots {
    now += shot.pause.seconds + drift * 3600
    roll.push(Photo {
      id: i,
      taken: Span { first: now, last: now + shot.vagueness.seconds },
      place: if shot.is_inside { :house } else { :garden },
      people: Person.all[8 - shot.crowd..],
      thing: shot.toy.thing,
    })
  }

  Library(roll)
}

// The model: README.md's rules, worked out by the day or the hour. An empty list is no answer.
data Said {
  seasons: List<Season>,
  toys: List<Toy>,
  crowds: List<Crowd>,
  is_inside: Bool?,
  times: List<DayPart>,
}

fn each_day(span: Span) -> List<Instant> {
  List.filled_by((span.last - span.first) / 86_400 + 1, i => Instant(span.first + i * 86_400))
}

table hours_of(time: DayPart) -> List<Int> {
  :morning   => [5, 6, 7, 8, 9, 10, 11]
  :afternoon => [12, 13, 14, 15, 16]
  :evening   => [17, 18, 19, 20, 21, 22, 23, 0, 1, 2, 3, 4]
}

fn Said.fits_an_hour_of(self, span: Span) -> Bool {
  hours = @times.flat_map(hours_of)
  for t in span.first..=span.last by 3600 {
    if not hours.is_empty() and not hours.has(t / 3600 % 24) { continue }
    if @seasons.is_empty() or @seasons.has(calendar.season_of(t)) { return true }
  }

  false
}

fn Said.leaves(self, library: Library) -> List<Photo> {
  library.photos.filter(photo => {
    @fits_an_hour_of(photo.taken)
      and (@toys.is_empty() or @toys.any(toy => toy.thing == photo.thing))
      and (@crowds.is_empty() or @crowds.any(crowd => min(crowd, 5) == min(photo.people.size, 5)))
      and (@is_inside is none or @is_inside == (photo.place == :house))
  })
}

fn Said.memories(self) -> List<Memory> {
  var presses = @toys.map(toy => Choice.thing(toy.thing))
  presses += @crowds.map(crowd => Choice.headcount(Headcount.all[min(crowd, 5) - 1]))
  if @is_inside is some(is_in) {
    presses.push(:setting(if is_in { :indoors } else { :outdoors }))
  }

  var notebook = Notebook()
  if not @seasons.is_empty() { notebook.remember(:seasons(@seasons)) }
  if not @times.is_empty() { notebook.remember(:day_parts(@times)) }
  for choice in Set.of(presses) { toggle(edit notebook, choice) }
  notebook.memories
}

test "the photos left and every count agree with the model" (
  shots: Shots,
  drift: Hours,
  said: Said,
) {
  (library, memories) = (library_of(shots, drift: drift), said.memories())
  left = said.leaves(library)
  expect ids(Search(library, memories).photos_in(library)) == ids(left)
  if not left.is_empty() { expect clash.find_all(library, memories).is_empty() }

  things = PictureQuestion.things.offers(memories, library)
  for toy in Toy.all {
    count = Said { ..said, toys: [toy] }.leaves(library).size
    expect things.has(Offer { choice: :thing(toy.thing), count })
  }

  expect things.sum(offer => offer.count) == Said { ..said, toys: [] }.leaves(library).size
  expect PictureQuestion.headcounts.offers(memories, library).map(offer => offer.count)
    == [1, 2, 3, 4, 5].map(crowd => Said { ..said, crowds: [crowd] }.leaves(library).size)
  expect PictureQuestion.setting.offers(memories, library).map(offer => offer.count)
    == [true, false].map(is_inside => Said { ..said, is_inside }.leaves(library).size)
}

test "the dates that things leave agree with the model" (shots: Shots, toys: List<Toy>) {
  library = library_of(shots)
  var expected = Set<Instant>()
  for toy in Set.of(toys) {
    days = library.photos.filter(it => it.thing == toy.thing).flat_map(it => each_day(it.taken))
    (first, last) = (days.min() else 0, days.max() else 0)
    seasons = Set.of(days.map(calendar.season_of))
    for t in each_day(library.span) {
      if toy == :plain or (first <= t <= last and seasons.has(calendar.season_of(t))) {
        expected.add(t)
      }
    }
  }

  dates = Memory.things(toys.map(toy => toy.thing)).dates(library)
  for t in each_day(library.span) { expect covers(dates, t) == expected.has(t) }
}
