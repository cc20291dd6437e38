// A council of five whose family names all differ, for tests that go from minutes to votes.
import ../text/roster { parse_roster }
import ./flags { Problem, Severity }
import ./meeting { Meeting, reconstruct }
import ./shorthand { letters }

pub const five_roster = """
  Lin Mei-hua | Harbor Alliance
  Chen Kuan-yu | Harbor Alliance
  Huang Chih-wei | Independent
  Tsai Ya-ting | Hill Towns
  Wu Tsung-han | Hill Towns
  """

pub const five = parse_roster(five_roster).members

pub fn whole_meeting(minutes: Str) -> Meeting { reconstruct(minutes, five) }

pub const opening_on_fares = "All members were present.\nMotion 1: Bus fares\n"

// The business that's given begins at sentence 3.
pub fn meeting_on_fares(business: Str) -> Meeting { whole_meeting("{opening_on_fares}{business}") }

// The letters of each vote, and each flag's problem and sentence.
pub fn answers(meeting: Meeting) -> (Text, List<(Problem, Int)>) {
  (letters(meeting).join(" "), meeting.flags.map(flag => (flag.problem, flag.sentence)))
}

pub fn answers_on_fares(business: Str) -> (Text, List<(Problem, Int)>) {
  answers(meeting_on_fares(business))
}

// The letters of each vote, and each flag's severity and sentence.
pub fn graded(meeting: Meeting) -> (Text, List<(Severity, Int)>) {
  (letters(meeting).join(" "), meeting.flags.map(flag => (flag.problem.severity, flag.sentence)))
}

pub fn graded_on_fares(business: Str) -> (Text, List<(Severity, Int)>) {
  graded(meeting_on_fares(business))
}

// The same, and then the sentences that are underlined.
pub fn marked(meeting: Meeting) -> (Text, List<(Severity, Int)>, List<Int>) {
  (ballots, flags) = graded(meeting)
  (
    ballots,
    flags,
    meeting.readings
      .filter(reading => reading.is_underlined)
      .map(reading => reading.sentence.number),
  )
}

pub fn marked_on_fares(business: Str) -> (Text, List<(Severity, Int)>, List<Int>) {
  marked(meeting_on_fares(business))
}

pub fn pick(choices: [Text], drawn: u8) -> Text { choices[Int(drawn) % choices.size] }

// Returns the members for whom this is true.
pub fn those(is_chosen: [Bool]) -> List<Int> { [0, 1, 2, 3, 4].filter(member => is_chosen[member]) }

// Writes "Councilors Lin, Chen and Wu", with their titles or with their whole names.
pub fn write_names(members: [Int], has_titles: Bool) -> Text {
  names: List<Text> = members.map(member => {
    name = five[member].name
    if has_titles { "{name.cut(' ').0}" } else { name }
  })

  title = if not has_titles { "" } else if names.size == 1 { "Councilor " } else { "Councilors " }
  if names.size == 1 { return "{title}{names[0]}" }
  "{title}{names[..names.size - 1].join(", ")} and {names[names.size - 1]}"
}
