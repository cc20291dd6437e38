// A sentence that names a member, and gave the reader nothing, may have taken them out of the room.
import ../report/rows { rows_of }
import ../testing/five { graded_on_fares, meeting_on_fares }
import ../testing/shorthand { graded }
import ../testing/small_council { small_roster }
import ../testing/wordings { unanimous }
import ../text/roster { parse_roster }
import ./flags { Severity }
import ./meeting { reconstruct }

fn three_motions(opening: Str) -> Text {
  """
    {opening} {unanimous}
    Motion 2: Parks
    The motion passed 4-1, with Councilor Wu opposed.
    Motion 3: Roads
    {unanimous}
    """
}

test "“unanimously” gives no vote to a member who is named in an underlined sentence" {
  deed = each("exited the chamber", "declined to vote")
  expect graded_on_fares(three_motions("Councilor Wu {deed}."))
    == ("yyyy? yyyyN yyyyy", [(:note, 3)])
}

expect graded_on_fares(three_motions("Councilor Wu thanked the staff."))
  == ("yyyyy yyyyN yyyyy", [])

test "a member's party is no more than debate" {
  speaker = each("Wu (Hill Towns)", "Wu, of Hill Towns,")
  expect graded_on_fares("{speaker} spoke. {unanimous}") == ("yyyyy", [])
}

test "the doubt covers the vote in the sentence before" {
  expect graded_on_fares("{unanimous} Councilor Wu was not in the room for the vote.")
    == ("yyyy?", [(:note, 4)])
}

test "a tally that leaves one possibility still gives them a vote" {
  business = "Councilor Wu exited the chamber. The motion passed 4-1, with Councilor Tsai opposed."
  expect graded_on_fares(business) == ("yyyNy", [])
}

test "each exported row of that vote has the note, with its sentence" {
  rows = rows_of(meeting_on_fares("Councilor Wu exited the chamber. {unanimous}"))
  expect rows[each(0..5)].flags == [
    "Note: Because of sentence 3, Wu Tsung-han isn’t known to have been in the room, and gets no vote from “unanimously”.",
  ]
  expect (rows[4].vote, rows[4].basis, rows[4].also_cites) == ("unknown", "unknown", [3])
}

test "a shared name casts doubt on all who have it" {
  minutes = "All members were present. Councilor Chen exited the chamber. {unanimous}"
  expect graded(reconstruct(minutes, parse_roster(small_roster).members))
    == ("yy??y", [(:note, 2), (:note, 2)])
}

test "the doubt reaches every vote that was being described, and no other" {
  (business, ballots) = each(
    ("The amendment failed unanimously, and it passed unanimously. Wu exited.", "nnnn? yyyy?"),
    ("{unanimous}\nAbsent: Tsai\nWu declined to vote.", "yyy-?"),
    ("It passed. The Mayor spoke. Wu exited. The vote was unanimous.", "yyyy?"),
    ("{unanimous} The Mayor spoke. Wu exited.", "yyyyy"),
    ("{unanimous}\nMotion 2: Parks\nWu exited.", "yyyyy"),
  )
  expect (business, graded_on_fares(business).0) == (business, ballots)
}

test "the doubt outlasts whatever doesn't show that the member was there since" {
  business = each(
    "Wu exited. It passed 4-0, with Wu not voting.",
    "Wu exited. Wu spoke. Wu opposed the motion. It passed.",
    "Wu exited. It passed 4-1. Lin said that Wu voted against.",
    "Wu exited. The committee approved it. Wu voted against. It passed.",
    "It passed 4-1. Wu exited.\nNoes: Wu",
  )
  (ballots, flags) = graded_on_fares("{business}\nMotion 2: Parks\n{unanimous}")
  expect (business, ballots.ends_with(" yyyy?"), flags.map(flag => flag.0))
    == (business, true, [:note])
}

fn after_wu_exits(business: Str) -> (Text, List<(Severity, Int)>) {
  graded_on_fares("Wu exited. {business}")
}

// There's no note where no deduction was lost.
test after_wu_exits {
  "It passed unanimously, with Wu not voting."           => ("yyyyX", [])
  "It passed unanimously.\nAyes: Lin, Chen, Huang, Tsai" => ("YYYY?", [])
  "It passed without objection."                         => ("?????", [])
  "It passed unanimously, with an abstention."           => ("?????", [(:unclear, 4)])
}

// A headcount or a roll may have Wu in or out, but no tally overrules it.
test after_wu_exits {
  "Present: Lin, Chen, Huang, Tsai. It passed unanimously." => ("yyyy?", [(:note, 3)])
  "Present: Lin, Chen, Huang, Tsai. It passed 5-0."         => ("?????", [(:unclear, 4)])
  "Five members were present. It passed 5-0."               => ("yyyyy", [])
  "Four members were present. It passed unanimously."       => ("yyyy?", [(:note, 3)])
  "Four members were present. Wu returned. It passed 5-0."  => ("yyyyy", [])
  "Four members were present. It passed 5-0."               => ("?????", [(:unclear, 4)])
  "It passed 5-0, with one member absent."                  => ("?????", [(:unclear, 4)])
}

test "an underlined sentence hides no other doubt" {
  (business, ballots) = each(
    ("{unanimous} The Mayor spoke. Wu was held up. Wu arrived.", "?????"),
    ("Wu waved. Not all members were present. {unanimous}", "?????"),
    ("Lin and Chen conferred.\nPresent: Lin, Chen\n{unanimous}", "?????"),
    ("Present: Lin, Chen, Huang, Tsai\nWu waved. It passed 5-0.", "?????"),
    ("Wu waved. Wu left a note. It passed 5-0.", "?????"),
    ("Wu presided without a vote. Wu left. Wu returned. Wu waved. It passed 5-0.", "?????"),
  )
  (found, flags) = graded_on_fares(business)
  expect (business, found, flags.map(flag => flag.0)) == (business, ballots, [:unclear])
}
