// Which part of the page is showing, and which sentence is being cited.

pub table Source | label: Str {
  minutes        | "Minutes"
  roster         | "Roster"
  phrases        | "Phrases"
  corrections    | "Corrections"
}

pub table Stage | label: Str {
  attendance    | "Attendance"
  motions       | "Motions"
  flags         | "Flags"
  ballots       | "Voting table"
  download      | "Export"
}

pub var stage = Stage.motions
pub var source = Source.minutes

// A phone has room for the sources or the results, but not both.
pub var shows_sources = false
pub var is_editing = false
pub var cited: Int? = none

pub fn open_stage(chosen: Stage) { (@stage, @shows_sources) = (chosen, false) }
pub fn open_source(chosen: Source) { (@source, @shows_sources) = (chosen, true) }

// An edit may renumber the sentences, so the citation is dropped.
pub fn edit_minutes() {
  (@is_editing, @cited) = (true, none)
  open_source(:minutes)
  Window.focus("minutes-text")
}

pub fn stop_editing() { (@is_editing, @cited) = (false, none) }

pub action show_sentence(number: Int) {
  restart if running

  (@is_editing, @cited) = (false, number)
  open_source(:minutes)
  await next_draw()
  Window.focus("sentence-{number}")
  Window.scroll_into_view("sentence-{number}")
}
