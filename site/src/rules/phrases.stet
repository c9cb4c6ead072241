// Memories in words.
import ./captions { listed }
import ./library { Library }
import ./memories { Memory }
import ./notebook { Notebook }

// An occasion goes by the name that it was given, or else by its date.
pub fn occasion_name(id: Int, notebook: Notebook, library: Library) -> Text {
  if notebook.landmarks.get(id) is some(name) { return name }
  occasion = library.occasion(id) else return "an occasion that has gone"
  dates = captions.dates(occasion.span())
  if occasion.is_prints() { "the prints of {dates}" } else { dates }
}

// The words that follow "It was".
pub fn phrase(memory: Memory, notebook: Notebook, library: Library) -> Text {
  match memory {
    :seasons(seasons) => "in {listed(seasons.map(season => Text(season.name)), conjunction: "or")}"
    :landmark(id, side) => "{side.name} {occasion_name(id, notebook, library)}"
    :person(who, true) => "with {who.label}"
    :person(who, false) => "without {who.label}"
    :places(places) => listed(places.map(place => Text(place.at)), conjunction: "or")
    :things(things) => "with {listed(things.map(thing => Text(thing.label)), conjunction: "or")}"
    :headcounts(headcounts) => {
      "with {listed(headcounts.map(headcount => Text(headcount.label)), conjunction: "or")} in it"
    }
    :setting(setting) => setting.name
    :day_parts(parts) => "in the {listed(parts.map(part => Text(part.name)), conjunction: "or")}"
  }
}

pub fn contradiction(phrases: [Text]) -> Text {
  named = listed(phrases.map(words => "“{words}”"))
  match phrases.size {
    1 => "No date in this library is {named}."
    2 => "No date in this library is both {named}."
    else => "No date in this library is {named} all at once."
  }
}

expect contradiction(["after the party"]) == "No date in this library is “after the party”."
expect contradiction(["a", "b", "c"]) == "No date in this library is “a”, “b” and “c” all at once."
