// Which of the occasions that are left are on show.
import ./notes
import ./results
import ./rules/library { Occasion }

const page_size = 15

var wanted_start = 0

pub live total = results.occasions.size
pub live start = if @wanted_start < @total { @wanted_start } else { 0 }
pub live end = min(@start + page_size, @total)
pub live shown: List<Occasion> = results.occasions[@start..@end]

task begin_each_search_at_its_start {
  restart on notes.remembered

  @wanted_start = 0
}

pub fn show_earlier() { show_from(max(@start - page_size, 0)) }

pub fn show_later() { show_from(@end) }

fn show_from(position: Int) {
  @wanted_start = position
  Window.scroll_to("results")
}
