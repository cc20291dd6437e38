// Which part of the page is showing, and which sentence is being cited.

pub table Source | label: Str {
  minutes        | "Minutes"
}

pub var source = Source.minutes
pub var cited: Int? = none

pub fn open_source(chosen: Source) { @source = chosen }

pub action show_sentence(number: Int) {
  restart if running

  @source = :minutes
  @cited = number
  await next_draw()
  Window.focus("sentence-{number}")
  Window.scroll_into_view("sentence-{number}")
}
