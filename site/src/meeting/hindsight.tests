import ../testing/five { answers_on_fares, five }
import ../testing/wordings { pick }

test "an absence that's unsure holds back the vote that it's written with" {
  (business, sentence) = each(
    ("It passed unanimously, with Wu absent due to illness.", 3),
    ("It passed unanimously. Wu was absent due to illness.", 4),
    ("It passed unanimously. Lin said Wu was absent.", 4),
    ("It passed unanimously. Not all members were present.", 4),
  )
  expect answers_on_fares(business) == ("?????", [(:unclear_attendance, sentence)])
}

test "the “after” of a reason doesn't put an absence after the vote" {
  absence = each("Wu was absent after a fall.", "After a quarrel, Wu left before the vote.")
  expect answers_on_fares("It passed unanimously. {absence}") == ("?????", [(:unclear_timing, 4)])
}

expect answers_on_fares("It passed unanimously, with Wu absent after a fall.") == ("yyyy-", [])

test "an absence that begins later leaves the vote as it was" {
  absence = each(
    "Wu was absent after the vote.",
    "After that, Wu was absent.",
    "Wu was absent after the recess.",
    "Wu was absent after 10:20.",
    "Wu was absent for the rest of the meeting.",
    "Wu was absent for the next vote.",
  )
  expect answers_on_fares("It passed unanimously. {absence} Motion 2 passed unanimously.")
    == ("yyyyy yyyy-", [])
}

expect answers_on_fares("It passed unanimously. Wu left after a word with Tsai.")
  == ("yyyyy", [(:unclear_attendance, 4)])

test "the arrival of a member who was thought to be there puts the earlier votes in doubt" {
  business = """
    It passed unanimously. Motion 2 passed unanimously.
    The Mayor spoke. Wu {each("arrived at 10:20", "returned")}. Motion 3 passed unanimously.
    """
  expect answers_on_fares(business) == ("????? ????? yyyyy", [(:unclear_timing, 6)])
}

test "that doubt goes back only to where the member was last placed" {
  business = "Wu left. It passed 4-0. Wu returned. Motion 2 passed 5-0. Wu arrived."
  expect answers_on_fares(business) == ("yyyy- ?????", [(:unclear_timing, 7)])
}

expect answers_on_fares("Wu left. It passed 4-0. Wu arrived and took his seat.") == ("yyyy-", [])

test "a departure that's written after a vote, but may have come before it, is flagged" {
  departure = each("Wu left during the debate.", "Wu left earlier.")
  expect answers_on_fares("It passed unanimously. {departure}") == ("?????", [(:unclear_timing, 4)])
}

expect answers_on_fares("It passed 5-0. The Mayor and the Clerk were absent after a fall.")
  == ("yyyyy", [])

test "each line of absences under a vote counts for it" {
  expect answers_on_fares("It passed unanimously.\nAbsent: Wu\nExcused: Tsai") == ("yyy--", [])
}

test "an absence from earlier votes holds them back" {
  absence = each(
    "Wu was absent for Motion 1.",
    "Wu was absent for both votes.",
    "The meeting was adjourned.\nAbsent: Wu",
  )
  business = "It passed unanimously. Motion 2 passed unanimously. {absence}"
  expect answers_on_fares(business).0.starts_with("?????")
}

const absences: List<Text> = [
  "Absent: NAME",
  "Excused: NAME",
  "On leave: NAME",
  "NAME was absent.",
  "NAME was also absent.",
]

test "however many lines list the absent, none of them is given the vote" (forms: [u8; 3]) {
  lines = [0, 1, 2].map(at => pick(absences, forms[at]).replace("NAME", five[at + 2].name))
  (ballots, _) = answers_on_fares("It passed {each("unanimously", "2-0")}.\n{lines.join("\n")}")
  expect ballots == "yy---"
}

test "a member who is said to have missed a vote never has one deduced in it" {
  tally = each("unanimously", "5-0")
  gap = each("", "The Mayor spoke.", "The meeting was adjourned.")
  absence = each(
    "Wu was absent for Motion 1.",
    "Wu was absent during the vote on Motion 1.",
    "Wu was absent for {each("both votes", "all items", "Motions 1 and 2", "the entire meeting")}.",
    "Wu was absent throughout.",
  )
  business = "It passed {tally}.\nMotion 2: Parks\nIt passed {tally}. {gap} {absence}"
  (ballots, flags) = answers_on_fares(business)
  expect (business, ballots.starts_with("????"), flags.is_empty()) == (business, true, false)
}

test "an absence from one motion, or from another meeting, leaves the other votes alone" {
  (sequel, ballots) = each(
    ("Motion 2 passed 4-0, with Wu absent.", "yyyyy yyyy-"),
    ("The meeting adjourned.\nAbsent: Wu\nMotion 2 passed 4-0.", "yyyyy yyyy-"),
  )
  expect answers_on_fares("It passed 5-0. {sequel}") == (ballots, [])
}
