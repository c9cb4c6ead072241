// Which of the occasions are on show.
import ./album
import ./rules/library { Occasion }

const page_size = 15

pub var start = 0
pub live total = album.library.occasions.size
pub live end = min(@start + page_size, @total)
pub live shown: List<Occasion> = album.library.occasions[@start..@end]

pub fn show_earlier() { show_from(max(@start - page_size, 0)) }

pub fn show_later() { show_from(@end) }

fn show_from(position: Int) {
  @start = position
  Window.scroll("html", 0, 0)
}
