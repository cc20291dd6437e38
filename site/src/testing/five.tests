// A council of five whose family names all differ, for tests that go from minutes to votes.
import ../meeting/flags { Problem, Severity }
import ../meeting/meeting { Meeting, reconstruct }
import ../text/roster { parse_roster }
import ./shorthand { answers, graded, marked }

pub const five_roster = """
  Lin Mei-hua | Harbor Alliance
  Chen Kuan-yu | Harbor Alliance
  Huang Chih-wei | Independent
  Tsai Ya-ting | Hill Towns
  Wu Tsung-han | Hill Towns
  """

pub const five = parse_roster(five_roster).members

pub fn whole_meeting(minutes: Str) -> Meeting { reconstruct(minutes, five) }

pub const opening_on_fares = "All members were present.\nMotion 1: Bus fares\n"

// The business that's given begins at sentence 3.
pub fn meeting_on_fares(business: Str) -> Meeting { whole_meeting("{opening_on_fares}{business}") }

pub fn ballots_on_fares(business: Str) -> Text { answers_on_fares(business).0 }

pub fn answers_on_fares(business: Str) -> (Text, List<(Problem, Int)>) {
  answers(meeting_on_fares(business))
}

pub fn graded_on_fares(business: Str) -> (Text, List<(Severity, Int)>) {
  graded(meeting_on_fares(business))
}

pub fn marked_on_fares(business: Str) -> (Text, List<(Severity, Int)>, List<Int>) {
  marked(meeting_on_fares(business))
}
