// The envelopes of prints that were scanned, each with no more than a guess at its date.
import ../rules/calendar
import ../rules/photos { Person, Thing }
import ../rules/places { Place }
import ../rules/spans { Span }
import ./story { date }

pub data Envelope { range: Span, place: Place, thing: Thing, people: List<Person> }

pub fn envelopes() -> List<Envelope> {
  [
    envelope(years(2005, 2006), :town, :snapshot, [:dad, :ana]),
    envelope(months(2006, 6, 8), :beach, :picnic, [:dad, :ana, :priya]),
    envelope(months(2007, 1, 2), :mountains, :sled, [:dad, :ana]),
    envelope(years(2007, 2007), :flat, :snapshot, [:dad, :ana, :priya]),
    envelope(years(2007, 2009), :farm, :snapshot, [:dad, :ana, :rose, :joe]),
    envelope(years(2010, 2012), :harbor, :snapshot, [:rose, :joe]),
    envelope(months(2012, 9, 11), :canal, :snapshot, [:ana, :maya, :rose]),
    envelope(years(2014, 2014), :farm, :ball, [:maya, :joe, :dad]),
    envelope(years(2015, 2017), :town, :snapshot, [:maya, :theo, :rose, :joe]),
    envelope(months(2016, 6, 9), :farm, :picnic, [:maya, :theo, :rose]),
    envelope(months(2017, 12, 12), :farm, :snowman, [:maya, :theo, :joe]),
    envelope(years(2018, 2020), :house, :snapshot, [:maya, :theo, :priya]),
    envelope(months(2019, 3, 5), :common, :kite, [:dad, :maya, :theo]),
    envelope(months(2021, 6, 8), :lake, :snapshot, [:maya, :theo, :joe, :biscuit]),
    envelope(years(2022, 2024), :house, :snapshot, [:rose, :ana, :biscuit]),
  ]
}

fn envelope(range: Span, place: Place, thing: Thing, people: [Person]) -> Envelope {
  Envelope { range, place, thing, people }
}

fn years(first: Int, last: Int) -> Span { calendar.days(date(first, 1, 1), date(last, 12, 31)) }

fn months(year: Int, first: Int, last: Int) -> Span {
  calendar.days(date(year, first, 1), date(year, last, 1).year_month().last_day())
}
