// Which votes an absence, a departure or an arrival counts for, wherever it's written.
import ../meeting/flags { Severity }
import ../testing/five { answers_on_fares, five, graded_on_fares }
import ../testing/wordings { pick, unanimous }

test "an absence that's unsure holds back the vote that it's written with" {
  (business, sentence) = each(
    ("It passed unanimously, with Wu absent due to illness.", 3),
    ("It passed unanimously. Wu was absent due to illness.", 4),
    ("It passed unanimously. Lin said Wu was absent.", 4),
    ("It passed unanimously. Not all members were present.", 4),
  )
  expect answers_on_fares(business) == ("?????", [(:unclear_attendance, sentence)])
}

test "the “after” of a reason doesn't put an absence after the vote" {
  absence = each("Wu was absent after a fall.", "After a quarrel, Wu left before the vote.")
  expect answers_on_fares("It passed unanimously. {absence}") == ("?????", [(:unclear_timing, 4)])
}

expect answers_on_fares("It passed unanimously, with Wu absent after a fall.") == ("yyyy-", [])

test "an absence that begins later leaves the vote as it was" {
  absence = each(
    "Wu was absent after the vote.",
    "After that, Wu was absent.",
    "Wu was absent after the recess.",
    "Wu was absent after 10:20.",
    "Wu was absent for the rest of the meeting.",
    "Wu was absent for the next vote.",
  )
  expect answers_on_fares("It passed unanimously. {absence} Motion 2 passed unanimously.")
    == ("yyyyy yyyy-", [])
}

expect answers_on_fares("It passed unanimously. Wu left after a word with Tsai.")
  == ("yyyyy", [(:unclear_attendance, 4)])

test "the arrival of a member who was thought to be there puts the earlier votes in doubt" {
  business = """
    It passed unanimously. Motion 2 passed unanimously.
    The Mayor spoke. Wu {each("arrived at 10:20", "returned")}. Motion 3 passed unanimously.
    """
  expect answers_on_fares(business) == ("????? ????? yyyyy", [(:unclear_timing, 6)])
}

test "an unexplained arrival casts doubt only back to where the member was last placed" {
  business = "Wu left. It passed 4-0. Wu returned. Motion 2 passed 5-0. Wu arrived."
  expect answers_on_fares(business) == ("yyyy- ?????", [(:unclear_timing, 7)])
}

expect answers_on_fares("Wu left. It passed 4-0. Wu arrived and took his seat.") == ("yyyy-", [])

test "a departure that's written after a vote, but may have come before it, is flagged" {
  departure = each("Wu left during the debate.", "Wu left earlier.")
  expect answers_on_fares("It passed unanimously. {departure}") == ("?????", [(:unclear_timing, 4)])
}

expect answers_on_fares("It passed 5-0. The Mayor and the Clerk were absent after a fall.")
  == ("yyyyy", [])

test "each line of absences under a vote counts for it" {
  expect answers_on_fares("It passed unanimously.\nAbsent: Wu\nExcused: Tsai") == ("yyy--", [])
}

test "an absence from earlier votes holds them back" {
  absence = each(
    "Wu was absent for Motion 1.",
    "Wu was absent for both votes.",
    "The meeting was adjourned.\nAbsent: Wu",
  )
  business = "It passed unanimously. Motion 2 passed unanimously. {absence}"
  expect answers_on_fares(business).0.starts_with("?????")
}

const absences: List<Text> = [
  "Absent: NAME",
  "Excused: NAME",
  "On leave: NAME",
  "NAME was absent.",
  "NAME was also absent.",
]

test "however many lines list the absent, none of them is given the vote" (forms: [u8; 3]) {
  lines = [0, 1, 2].map(at => pick(absences, forms[at]).replace("NAME", five[at + 2].name))
  (ballots, _) = answers_on_fares("It passed {each("unanimously", "2-0")}.\n{lines.join("\n")}")
  expect ballots == "yy---"
}

test "a member who is said to have missed a vote never has one deduced in it" {
  tally = each("unanimously", "5-0")
  gap = each("", "The Mayor spoke.", "The meeting was adjourned.")
  absence = each(
    "Wu was absent for Motion 1.",
    "Wu was absent during the vote on Motion 1.",
    "Wu was absent for {each("both votes", "all items", "Motions 1 and 2", "the entire meeting")}.",
    "Wu was absent throughout.",
  )
  business = "It passed {tally}.\nMotion 2: Parks\nIt passed {tally}. {gap} {absence}"
  (ballots, flags) = answers_on_fares(business)
  expect (business, ballots.starts_with("????"), flags.is_empty()) == (business, true, false)
}

test "an absence from one motion, or from another meeting, leaves the other votes alone" {
  (sequel, ballots) = each(
    ("Motion 2 passed 4-0, with Wu absent.", "yyyyy yyyy-"),
    ("The meeting adjourned.\nAbsent: Wu\nMotion 2 passed 4-0.", "yyyyy yyyy-"),
  )
  expect answers_on_fares("It passed 5-0. {sequel}") == (ballots, [])
}

// An absence for one vote says nothing of the votes after it.

const first_motion = "Councilor Wu was absent for this vote. {unanimous}\nMotion 2: Parks"

test "a member who is absent for one vote is unknown in the next" {
  expect graded_on_fares("{first_motion}\n{unanimous}") == ("yyyy- yyyy?", [(:note, 3)])
}

test "a member who is absent for one vote may be named in the next" {
  expect graded_on_fares("{first_motion}\nThe motion passed 4-1, with Councilor Wu opposed.")
    == ("yyyy- yyyyN", [])
}

expect graded_on_fares("{unanimous}\nAbsent for this vote: Wu") == ("yyyy-", [])

const for_one_vote: List<Text> = [
  "Wu was absent for this vote.",
  "Wu was not present for the vote.",
  "Wu was out of the room during the vote.",
  "Wu was excused from this vote.",
  "Wu was absent at the time of the vote.",
  "For this vote, Wu was absent.",
  "Absent for this vote: Wu.",
  "Wu was absent for this item.",
  "Wu was absent for Motion 1.",
]

test "however it's worded or placed, the absence is for that vote and no other" {
  (absence, detail) = (each(for_one_vote), each("", "The tally was 4-0."))
  business = each("{absence}\nIt passed 4-0. {detail}", "It passed 4-0.\n{absence} {detail}")
  (ballots, flags) = graded_on_fares("{business}\nMotion 2: Parks\n{unanimous}")
  expect (business, ballots, flags.map(flag => flag.0)) == (business, "yyyy- yyyy?", [:note])
}

test "a member who was out already, or for longer, stays out" {
  business = each(
    "Wu left. {each(for_one_vote)} {unanimous}",
    "{each(for_one_vote)} Wu left. {unanimous}",
    "Wu was absent. {unanimous}",
    "{unanimous} Wu left before the vote.",
    "Wu was absent for this vote and the rest of the meeting. {unanimous}",
    "Wu was absent for this vote and the next. {unanimous}",
    "Wu was absent for Motion 1 and Motion 2. {unanimous}",
    "Wu was absent for both votes. {unanimous}",
  )
  expect (business, graded_on_fares("{business}\nMotion 2: Parks\n{unanimous}"))
    == (business, ("yyyy- yyyy-", []))
}

const amended = "Lin moved an amendment. The amendment passed unanimously. {unanimous}"

fn before_parks(business: Str) -> Text {
  graded_on_fares("{business}\nMotion 2: Parks\n{unanimous}").0
}

// The absence lasts just until the vote that it's about.
test before_parks {
  "Wu was absent for this vote. {amended}"                               => "yyyy- yyyy? yyyy?"
  "Wu was absent for this motion. {amended}"                             => "yyyy- yyyy- yyyy?"
  "Wu was absent for this vote. It was withdrawn."                       => "yyyy?"
  "Wu was absent for this vote. The Mayor spoke."                        => "yyyy?"
  "It passed 4-1. Wu was absent for the next vote. Tsai voted against."  => "yyyNy yyyy-"
  "{unanimous} The Mayor spoke. Wu was absent for this vote."            => "????? yyyy?"
  "Wu was absent for this vote. It passed 4-1. Wu voted against."        => "????? yyyy?"
  "Wu presided without a vote. Wu was absent for this vote. {unanimous}" => "yyyy- yyyy?"
}

// A label with nobody after it doesn't part a vote from the lines under it.

test "an absence under an empty line counts for the vote" {
  lines = each("Noes:\nAbstain:", "Noes: -", "Noes: (none)\nRecusals: None")
  expect graded_on_fares("The motion passed unanimously.\n{lines}\nAbsent: Wu") == ("yyyy-", [])
}

expect graded_on_fares("The motion passed 4-1.\nNoes: Wu\nAbstain:\nAbsent: Tsai")
  == ("???-N", [(:contradiction, 3)])

const labels: List<Text> = [
  "Noes", "Abstain", "Abstentions", "Not voting", "Recusals", "Absent", "Excused", "Those against",
]

const blanks: List<Text> = [":", ": -", ": —", ": N/A", ": ____", ":\n-", ":\n"]

// Each is a vote's first line, and then its others.
const accounts: List<List<Text>> = [
  ["The motion passed unanimously.", "Absent: Wu"],
  ["The motion passed unanimously.", "Abstaining: Lin", "Absent: Tsai", "On leave: Wu"],
  ["The motion passed 4-1.", "Nays: Wu", "Absent: Tsai"],
  ["The motion passed 3-1.", "Ayes: Lin, Chen, Huang", "Nays: Wu", "Absent: Tsai"],
  ["The motion passed unanimously.", "Councilor Wu was absent."],
  ["The motion passed unanimously.", "Councilor Wu left."],
  ["The motion passed unanimously.", "Councilor Wu abstained."],
  ["The motion passed unanimously.", "Councilor Wu was not in the room."],
  ["The motion passed unanimously.", "Councilor Wu went home."],
  ["The committee approved it 2-1.", "Nays: Wu", "The motion passed unanimously."],
]

// It goes above the line with this place.
type EmptyLine { place: u8, label: u8, blank: u8 }

fn ballots_and_severities(lines: [Text]) -> (Text, List<Severity>) {
  (ballots, flags) = graded_on_fares(lines.join("\n"))
  (ballots, flags.map(((severity, _)) => severity))
}

test "empty lines change no ballot and no flag" (empty_lines: [EmptyLine?; 3]) {
  account = each(accounts)
  var lines = copy account
  for drawn in empty_lines {
    EmptyLine { place, label, blank } = drawn else continue
    at = 1 + Int(place) % (lines.size - 1)

    // A sentence under "Absent:" is about an absence.
    if pick(labels, label) is "Absent" | "Excused" and not lines[at].has(':') { continue }
    lines.insert(at, pick(labels, label) + pick(blanks, blank))
  }

  expect (lines, ballots_and_severities(lines)) == (lines, ballots_and_severities(account))
}

expect graded_on_fares("The motion passed unanimously.\nAfternoon session:\nAbsent: Wu")
  == ("yyyyy", [])
