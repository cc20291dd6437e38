// A sentence that names a member, and gave the reader nothing, may have taken them out of the room.
import ../meeting/flags { Severity }
import ../meeting/meeting { reconstruct }
import ../report/rows { rows_of }
import ../testing/desk { with_meanings }
import ../testing/five { graded_on_fares, marked_on_fares, meeting_on_fares }
import ../testing/shorthand { answers, graded, marked }
import ../testing/small_council { small_roster }
import ../testing/wordings { debate, party_parts, unanimous }
import ../text/roster { parse_roster }

fn three_motions(opening: Str) -> Text {
  """
    {opening} {unanimous}
    Motion 2: Parks
    The motion passed 4-1, with Councilor Wu opposed.
    Motion 3: Roads
    {unanimous}
    """
}

test "“unanimously” gives no vote to a member who is named in an underlined sentence" {
  deed = each("exited the chamber", "declined to vote")
  expect graded_on_fares(three_motions("Councilor Wu {deed}."))
    == ("yyyy? yyyyN yyyyy", [(:note, 3)])
}

expect graded_on_fares(three_motions("Councilor Wu thanked the staff."))
  == ("yyyyy yyyyN yyyyy", [])

test "a member's party is no more than debate" {
  speaker = each("Wu (Hill Towns)", "Wu, of Hill Towns,")
  expect graded_on_fares("{speaker} spoke. {unanimous}") == ("yyyyy", [])
}

test "an underlined sentence casts doubt on the vote in the sentence before" {
  expect graded_on_fares("{unanimous} Councilor Wu was not in the room for the vote.")
    == ("yyyy?", [(:note, 4)])
}

test "a tally that leaves one possibility still gives an underlined member a vote" {
  business = "Councilor Wu exited the chamber. The motion passed 4-1, with Councilor Tsai opposed."
  expect graded_on_fares(business) == ("yyyNy", [])
}

test "each exported row of a vote that an underline cost has the note, with its sentence" {
  rows = rows_of(meeting_on_fares("Councilor Wu exited the chamber. {unanimous}"))
  expect rows[each(0..5)].flags == [
    "Note: Because of sentence 3, Wu Tsung-han isn’t known to have been in the room, and gets no vote from “unanimously”.",
  ]
  expect (rows[4].vote, rows[4].basis, rows[4].also_cites) == ("unknown", "unknown", [3])
}

test "a shared name casts doubt on all who have it" {
  minutes = "All members were present. Councilor Chen exited the chamber. {unanimous}"
  expect graded(reconstruct(minutes, parse_roster(small_roster).members))
    == ("yy??y", [(:note, 2), (:note, 2)])
}

test "an underlined sentence reaches every vote that was being described, and no other" {
  (business, ballots) = each(
    ("The amendment failed unanimously, and it passed unanimously. Wu exited.", "nnnn? yyyy?"),
    ("{unanimous}\nAbsent: Tsai\nWu declined to vote.", "yyy-?"),
    ("It passed. The Mayor spoke. Wu exited. The vote was unanimous.", "yyyy?"),
    ("{unanimous} The Mayor spoke. Wu exited.", "yyyyy"),
    ("{unanimous}\nMotion 2: Parks\nWu exited.", "yyyyy"),
  )
  expect (business, graded_on_fares(business).0) == (business, ballots)
}

test "an underline's doubt outlasts whatever doesn't show that the member was there since" {
  business = each(
    "Wu exited. It passed 4-0, with Wu not voting.",
    "Wu exited. Wu spoke. Wu opposed the motion. It passed.",
    "Wu exited. It passed 4-1. Lin said that Wu voted against.",
    "Wu exited. The committee approved it. Wu voted against. It passed.",
    "It passed 4-1. Wu exited.\nNoes: Wu",
  )
  (ballots, flags) = graded_on_fares("{business}\nMotion 2: Parks\n{unanimous}")
  expect (business, ballots.ends_with(" yyyy?"), flags.map(flag => flag.0))
    == (business, true, [:note])
}

fn after_wu_exits(business: Str) -> (Text, List<(Severity, Int)>) {
  graded_on_fares("Wu exited. {business}")
}

// There's no note where no deduction was lost.
test after_wu_exits {
  "It passed unanimously, with Wu not voting."           => ("yyyyX", [])
  "It passed unanimously.\nAyes: Lin, Chen, Huang, Tsai" => ("YYYY?", [])
  "It passed without objection."                         => ("?????", [])
  "It passed unanimously, with an abstention."           => ("?????", [(:unclear, 4)])
}

// A headcount or a roll may have Wu in or out, but no tally overrules it.
test after_wu_exits {
  "Present: Lin, Chen, Huang, Tsai. It passed unanimously." => ("yyyy?", [(:note, 3)])
  "Present: Lin, Chen, Huang, Tsai. It passed 5-0."         => ("?????", [(:unclear, 4)])
  "Five members were present. It passed 5-0."               => ("yyyyy", [])
  "Four members were present. It passed unanimously."       => ("yyyy?", [(:note, 3)])
  "Four members were present. Wu returned. It passed 5-0."  => ("yyyyy", [])
  "Four members were present. It passed 5-0."               => ("?????", [(:unclear, 4)])
  "It passed 5-0, with one member absent."                  => ("?????", [(:unclear, 4)])
}

test "an underlined sentence hides no other doubt" {
  (business, ballots) = each(
    ("{unanimous} The Mayor spoke. Wu was held up. Wu arrived.", "?????"),
    ("Wu waved. Not all members were present. {unanimous}", "?????"),
    ("Lin and Chen conferred.\nPresent: Lin, Chen\n{unanimous}", "?????"),
    ("Present: Lin, Chen, Huang, Tsai\nWu waved. It passed 5-0.", "?????"),
    ("Wu waved. Wu left a note. It passed 5-0.", "?????"),
    ("Wu presided without a vote. Wu left. Wu returned. Wu waved. It passed 5-0.", "?????"),
  )
  (found, flags) = graded_on_fares(business)
  expect (business, found, flags.map(flag => flag.0)) == (business, ballots, [:unclear])
}

// A sentence that names a party, and gave the reader nothing, may have taken it out of the room.

test "“unanimously” gives no vote to a caucus that may have walked out" {
  sentence = each(
    "The Hill Towns caucus stormed out.",
    "The Hill Towns caucus staged a walkout.",
    "The Hill Towns caucus withdrew from the meeting.",
    "Some Hill Towns members stormed out.",
  )
  meeting = meeting_on_fares("{sentence} {unanimous}")
  expect marked(meeting) == ("yyy??", [(:note, 3), (:note, 3)], [3])
  expect marked(with_meanings(meeting, [(3, :nothing)])) == ("yyyyy", [], [])
}

expect marked_on_fares("The Hill Towns caucus spoke against the motion. {unanimous}")
  == ("yyyyy", [], [])

expect marked_on_fares("Hill Towns Councilor Wu stormed out. {unanimous}")
  == ("yyyy?", [(:note, 3)], [3])

expect marked_on_fares("The Hill Towns caucus said it would abstain. {unanimous}")
  == ("?????", [(:unclear, 3)], [])

test "an underlined party's vote is still its members', and ends the doubt" {
  business = """
    The Hill Towns caucus protested. The motion passed 3-2, with Hill Towns opposed.
    Motion 2 passed unanimously.
    """
  expect marked_on_fares(business) == ("yyyNN yyyyy", [], [3])
}

const wholes: List<Text> = ["Hill Towns", "the Hill Towns caucus", "the Hill Towns members"]

// `@` stands for the party, or for its two members.
const doings: List<Text> = debate + [
  "@ slipped away",
  "@ protested and went home",
  "@ spoke and exited",
  "@ will not vote",
  "@ said that fares were too high",
  "@ thanked Councilor Lin",
  "Councilor Lin thanked @",
  "Councilor Lin thanked @, who then exited",
  "Councilor Lin criticized @ for leaving",
  "Councilor Lin and @ slipped away",
  "The police removed @",
  "@ sent word of a strike, and all other members were present",
]

test "a party is underlined and doubted on the same terms as its members" {
  doing = each(doings)
  sentence = if doing.starts_with("@") { "Then {doing}" } else { doing }
  minutes = each("{sentence}. {unanimous}", "{unanimous} {sentence}.")
  by_party = minutes.replace("@", each(wholes))
  expect (by_party, marked_on_fares(by_party))
    == (by_party, marked_on_fares(minutes.replace("@", "Councilors Tsai and Wu")))
}

test "any part of a party leaves all of it in doubt" {
  part = each(party_parts)
  business = "{each("Then {part}", part[..1].upper_ascii() + part[1..])} slipped away. {unanimous}"
  (ballots, _, underlined) = marked_on_fares(business)
  expect (business, ballots.ends_with("??"), underlined) == (business, true, [3])
}

test "a party that only describes a member leaves the rest of it alone" {
  member = each(
    "Hill Towns Councilor Wu",
    "Hill Towns caucus leader Wu",
    "Hill Towns' Wu",
    "Wu (Hill Towns)",
    "Wu, Hill Towns,",
    "Wu - Hill Towns -",
    "Wu of Hill Towns",
    "Wu, a Hill Towns member,",
    "Wu, leader of the Hill Towns caucus,",
  )
  business = "Then {member} slipped away. {unanimous}"
  expect (business, marked_on_fares(business)) == (business, ("yyyy?", [(:note, 3)], [3]))
}

test "a group's promise to stand aside is a hint" {
  speaker = each(wholes + ["most of Hill Towns", "the Hill Towns caucus leader", "the opposition"])
  promise =
    each("it would abstain", "they would not vote", "that it will not take part in the vote")
  business = "Then {speaker} said {promise}. {unanimous}"
  expect (business, marked_on_fares(business)) == (business, ("?????", [(:unclear, 3)], []))
}

test "a party's promise to stand aside is about its own members" {
  promise = "Then {each(wholes)} said {each("it", "they")} would abstain."
  expect marked_on_fares("{promise} It passed unanimously, with Hill Towns abstaining.")
    == ("yyyAA", [], [])
  expect marked_on_fares("{promise} It passed unanimously, with Huang abstaining.").0 == "??A??"
}

test "the doubt on a party lasts until its members are placed again, or it votes" {
  (between, ballots) = each(
    ("The Mayor spoke.", "yyy??"),
    ("Wu returned.", "yyy?y"),
    ("The Hill Towns caucus spoke.", "yyy??"),
    ("The Mayor spoke. All members were present.", "yyyyy"),
    ("Motion 1 passed, with Tsai opposed.", "yyyy?"),
    ("Motion 1 passed, with Hill Towns abstaining.", "yyyyy"),
    ("Motion 1 passed, with Harbor Alliance in favor.", "yyy??"),
    ("Motion 1 passed. Lin said that Hill Towns voted against.", "yyy??"),
    ("Wu waved. Motion 1 passed, with Hill Towns opposed.", "yyyy?"),
    ("Motion 1 passed. Hill Towns went home.\nNoes: Hill Towns\n", "yyy??"),
  )
  business = "Hill Towns stormed out. {between} Motion 2 passed unanimously."
  expect (business, marked_on_fares(business).0.ends_with(ballots)) == (business, true)
}

test "a party's move isn't read, and so puts its members in doubt" {
  meeting = meeting_on_fares("The Harbor Alliance caucus moved to cut fares. {unanimous}")
  expect answers(meeting) == ("??yyy", [(:unconfirmed(0), 3), (:unconfirmed(1), 3)])
  expect marked(meeting).2 == [3]
}
