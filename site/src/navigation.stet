// Which part of the page is showing, and which sentence is being cited.

pub table Source | label: Str {
  minutes        | "Minutes"
  roster         | "Roster"
  phrases        | "Phrases"
  corrections    | "Corrections"
}

pub table Stage | label: Str {
  attendance    | "Attendance"
  motions       | "Motions"
  flags         | "Flags"
  ballots       | "Voting table"
  download      | "Export"
}

// A narrow screen has no room for both halves, and a phone has none for the parties beside the
// votes.
const narrow_screen = "(max-width: 860px)"
const phone_screen = "(max-width: 560px)"

pub var is_narrow = Window.matches_media(narrow_screen)
pub var is_phone = Window.matches_media(phone_screen)

task follow_width {
  loop {
    await Window.wait_for(["resize"])
    @is_narrow = Window.matches_media(narrow_screen)
    @is_phone = Window.matches_media(phone_screen)
  }
}

pub var stage = Stage.motions
pub var source = Source.minutes

// A phone has room for the sources or the results, but not both.
pub var shows_sources = false
pub var is_editing = false
pub var cited: Int? = none

pub fn open_stage(chosen: Stage) { (@stage, @shows_sources) = (chosen, false) }
pub fn open_source(chosen: Source) { (@source, @shows_sources) = (chosen, true) }

// An edit may renumber the sentences, so the citation is dropped.
pub fn edit_minutes() {
  (@is_editing, @cited) = (true, none)
  open_source(:minutes)
  Window.focus("minutes-text")
}

pub fn stop_editing() { (@is_editing, @cited) = (false, none) }

pub action show_sentence(number: Int) {
  restart if running

  (@is_editing, @cited) = (false, number)
  open_source(:minutes)
  await next_draw()
  Window.focus("sentence-{number}")
  Window.scroll_into_view("sentence-{number}")
}
