// Which tab is open, which page of the likely occasions, and whether a phone's sheet covers them.
import ./notes
import ./results
import ./rules/library { Occasion }
import ./rules/years

const page_size = 15

pub table Shelf  | label: Str {
  likely         | "Likely photos"
  turning_points | "Turning points"
  collection     | "Collected"
}

pub var shelf = Shelf.likely
pub var is_sheet_open = false
var wanted_start = 0

pub live total = results.occasions.size
pub live start = if @wanted_start < @total { @wanted_start } else { 0 }
pub live end = min(@start + page_size, @total)
pub live shown: List<Occasion> = results.occasions[@start..@end]
live years_of_each = results.occasions.map(occasion => years.of(occasion, results.current))
pub live listed_years = @years_of_each.flat_map(it => it)
pub live shown_years = @years_of_each[@start..@end].flat_map(it => it)

task begin_each_search_at_its_start {
  restart on notes.remembered

  @wanted_start = 0
  if results.likely.is_empty() {
    Window.scroll_into_view("dead-end")
    Window.scroll_into_view("viewer-clash")
  } else if @shelf == :likely {
    Window.scroll_into_view("headline")
  }
}

pub fn open(chosen: Shelf) {
  @shelf = chosen
  @is_sheet_open = false
}

pub fn show_results() {
  open(:likely)
  if @shown.first() is some(occasion) {
    Window.scroll_into_view("occasion-{occasion.id()}")
  } else {
    Window.scroll_into_view("dead-end")
  }
}

pub fn set_sheet_open(is_open: Bool) { @is_sheet_open = is_open }

pub fn show_earlier() { turn_to(max(@start - page_size, 0)) }

pub fn show_later() { turn_to(@end) }

pub fn show_year(year: Int) {
  @wanted_start = @years_of_each.find_where(it => it.has(year)) else return
  show_results()
}

fn turn_to(position: Int) {
  @wanted_start = position
  Window.scroll_to("results")
}
