// A sentence that names a party, and gave the reader nothing, may have taken it out of the room.
import ../testing/desk { with_meanings }
import ../testing/five { marked_on_fares, meeting_on_fares }
import ../testing/shorthand { answers, marked }
import ../testing/wordings { debate, party_parts, unanimous }

test "“unanimously” gives no vote to a caucus that may have walked out" {
  sentence = each(
    "The Hill Towns caucus stormed out.",
    "The Hill Towns caucus staged a walkout.",
    "The Hill Towns caucus withdrew from the meeting.",
    "Some Hill Towns members stormed out.",
  )
  meeting = meeting_on_fares("{sentence} {unanimous}")
  expect marked(meeting) == ("yyy??", [(:note, 3), (:note, 3)], [3])
  expect marked(with_meanings(meeting, [(3, :nothing)])) == ("yyyyy", [], [])
}

expect marked_on_fares("The Hill Towns caucus spoke against the motion. {unanimous}")
  == ("yyyyy", [], [])

expect marked_on_fares("Hill Towns Councilor Wu stormed out. {unanimous}")
  == ("yyyy?", [(:note, 3)], [3])

expect marked_on_fares("The Hill Towns caucus said it would abstain. {unanimous}")
  == ("?????", [(:unclear, 3)], [])

test "the party's vote is still its members', and ends the doubt" {
  business = """
    The Hill Towns caucus protested. The motion passed 3-2, with Hill Towns opposed.
    Motion 2 passed unanimously.
    """
  expect marked_on_fares(business) == ("yyyNN yyyyy", [], [3])
}

const wholes: List<Text> = ["Hill Towns", "the Hill Towns caucus", "the Hill Towns members"]

// `@` stands for the party, or for its two members.
const doings: List<Text> = debate + [
  "@ slipped away",
  "@ protested and went home",
  "@ spoke and exited",
  "@ will not vote",
  "@ said that fares were too high",
  "@ thanked Councilor Lin",
  "Councilor Lin thanked @",
  "Councilor Lin thanked @, who then exited",
  "Councilor Lin criticized @ for leaving",
  "Councilor Lin and @ slipped away",
  "The police removed @",
  "@ sent word of a strike, and all other members were present",
]

test "a party is underlined and doubted on the same terms as its members" {
  doing = each(doings)
  sentence = if doing.starts_with("@") { "Then {doing}" } else { doing }
  minutes = each("{sentence}. {unanimous}", "{unanimous} {sentence}.")
  by_party = minutes.replace("@", each(wholes))
  expect (by_party, marked_on_fares(by_party))
    == (by_party, marked_on_fares(minutes.replace("@", "Councilors Tsai and Wu")))
}

test "any part of a party leaves all of it in doubt" {
  part = each(party_parts)
  business = "{each("Then {part}", part[..1].upper_ascii() + part[1..])} slipped away. {unanimous}"
  (ballots, _, underlined) = marked_on_fares(business)
  expect (business, ballots.ends_with("??"), underlined) == (business, true, [3])
}

test "a party that only describes a member leaves the rest of it alone" {
  member = each(
    "Hill Towns Councilor Wu",
    "Hill Towns caucus leader Wu",
    "Hill Towns' Wu",
    "Wu (Hill Towns)",
    "Wu, Hill Towns,",
    "Wu - Hill Towns -",
    "Wu of Hill Towns",
    "Wu, a Hill Towns member,",
    "Wu, leader of the Hill Towns caucus,",
  )
  business = "Then {member} slipped away. {unanimous}"
  expect (business, marked_on_fares(business)) == (business, ("yyyy?", [(:note, 3)], [3]))
}

test "a group's promise to stand aside is a hint" {
  speaker = each(wholes + ["most of Hill Towns", "the Hill Towns caucus leader", "the opposition"])
  promise =
    each("it would abstain", "they would not vote", "that it will not take part in the vote")
  business = "Then {speaker} said {promise}. {unanimous}"
  expect (business, marked_on_fares(business)) == (business, ("?????", [(:unclear, 3)], []))
}

test "and a party's is about its own members" {
  promise = "Then {each(wholes)} said {each("it", "they")} would abstain."
  expect marked_on_fares("{promise} It passed unanimously, with Hill Towns abstaining.")
    == ("yyyAA", [], [])
  expect marked_on_fares("{promise} It passed unanimously, with Huang abstaining.").0 == "??A??"
}

test "the doubt lasts until its members are placed again, or the party votes" {
  (between, ballots) = each(
    ("The Mayor spoke.", "yyy??"),
    ("Wu returned.", "yyy?y"),
    ("The Hill Towns caucus spoke.", "yyy??"),
    ("The Mayor spoke. All members were present.", "yyyyy"),
    ("Motion 1 passed, with Tsai opposed.", "yyyy?"),
    ("Motion 1 passed, with Hill Towns abstaining.", "yyyyy"),
    ("Motion 1 passed, with Harbor Alliance in favor.", "yyy??"),
    ("Motion 1 passed. Lin said that Hill Towns voted against.", "yyy??"),
    ("Wu waved. Motion 1 passed, with Hill Towns opposed.", "yyyy?"),
    ("Motion 1 passed. Hill Towns went home.\nNoes: Hill Towns\n", "yyy??"),
  )
  business = "Hill Towns stormed out. {between} Motion 2 passed unanimously."
  expect (business, marked_on_fares(business).0.ends_with(ballots)) == (business, true)
}

test "a party's move isn't read, and so puts its members in doubt" {
  meeting = meeting_on_fares("The Harbor Alliance caucus moved to cut fares. {unanimous}")
  expect answers(meeting) == ("??yyy", [(:unconfirmed(0), 3), (:unconfirmed(1), 3)])
  expect marked(meeting).2 == [3]
}
