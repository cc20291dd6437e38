// "Unanimously" gives a vote to everyone in the room, so it's the easiest tally to misuse.
import ../counting/evidence { Choice }
import ../meeting/meeting { reconstruct }
import ../testing/five { answers_on_fares, whole_meeting }
import ../testing/shorthand { answers }
import ../testing/small_council { small_roster }
import ../text/roster { parse_roster }

test "nobody is added to the roll of a unanimous vote" {
  (business, ballots, side) = each(
    ("It passed unanimously.\nAyes: Lin, Chen, Huang", "YYY??", Choice.yes),
    ("It failed unanimously.\nNoes: Lin, Chen, Huang", "NNN??", Choice.no),
  )
  expect answers_on_fares(business) == (ballots, [(:short_list(side, 3, 5), 4)])
}

test "the roll of a unanimous vote needn't have those who are accounted for" {
  business = "Wu left. It passed unanimously.\nAyes: Lin, Chen, Huang\nAbstaining: Tsai"
  expect answers_on_fares(business) == ("YYYA-", [])
}

expect answers_on_fares("It passed unanimously, with Wu in favor.") == ("yyyyY", [])

test "a chair who doesn't vote, but who isn't identified, holds back a unanimous vote" {
  chair = each(
    "The Speaker presided without a vote.",
    "Lin thanked Wu and presided without a vote.",
    "Lin presided without a vote. Lin left. Lin returned.",
  )
  expect answers_on_fares("{chair} It passed unanimously.") == ("?????", [(:unclear_voters, 3)])
}

test "a silent chair who shares a family name holds back a unanimous vote" {
  minutes = "All members were present. Chen presided without a vote. It passed unanimously."
  expect answers(reconstruct(minutes, parse_roster(small_roster).members))
    == ("?????", [(:unclear_voters, 2)])
}

test "a chair who is named, out of the room or relieved holds back nothing" {
  (chair, ballots) = each(
    ("Lin, the Speaker, presided without a vote.", "Xyyyy"),
    ("Lin presided without a vote. Lin left.", "-yyyy"),
    ("Lin presided without a vote. Lin left. Wu took the chair. Lin returned.", "yyyyy"),
    ("The Speaker presided without a vote. Lin took the chair without a vote.", "Xyyyy"),
    ("The Mayor presided without a vote.", "yyyyy"),
  )
  expect answers_on_fares("{chair} Motion 1 passed unanimously.") == (ballots, [])
}

test "the silent chair of an earlier meeting holds back nothing" {
  minutes = """
    The Speaker presided without a vote. The meeting adjourned.
    All members were present. It passed unanimously.
    """
  expect answers(whole_meeting(minutes)) == ("yyyyy", [])
}

const amended = "Lin moved an amendment to cut them. The amendment passed unanimously"

test "a recusal from a motion may cover its amendment" {
  expect answers_on_fares("Wu recused himself. {amended}. The motion passed unanimously.")
    == ("????? yyyyX", [(:unclear_voters, 3)])
}

test "a recusal casts no doubt on an amendment if the member is accounted for, or it came later" {
  (business, ballots) = each(
    ("Wu recused himself and left. {amended}.", "yyyy- yyyy-"),
    ("Wu recused himself. {amended}, with Wu not voting.", "yyyyX yyyyX"),
    ("{amended}. The Mayor spoke. Wu did not vote on the main motion.", "yyyyy yyyyX"),
  )
  expect answers_on_fares("{business} The motion passed unanimously.") == (ballots, [])
}

test "a chair who doesn't vote isn't given one for being mentioned again" {
  business = "Lin presided without a vote. Speaker Lin, presiding, put the question."
  expect answers_on_fares("{business} It passed unanimously.") == ("Xyyyy", [])
}

expect answers_on_fares("Lin presided without voting. It passed unanimously.") == ("Xyyyy", [])

test "only another member's taking the chair gives a silent chair a vote" {
  silence = each(
    " without a vote",
    ", without a vote",
    " without voting",
    " over the meeting without a vote",
    " but did not vote",
  )
  (sequel, is_relieved) = each(
    ("", false),
    ("Lin, presiding, put the question.", false),
    ("Lin was in the chair.", false),
    ("The Speaker, presiding, put the question.", false),
    ("Wu took the chair.", true),
  )
  business = "Lin presided{silence}. Motion 1 passed. {sequel} Motion 2 passed unanimously."
  (ballots, flags) = answers_on_fares(business)
  expect (business, ballots[6] == 'y') == (business, is_relieved)
  expect ballots.ends_with("yyyy") or not flags.is_empty()
}

test "a member who is named before “unanimously” may have had no part in it" {
  business = "In Wu's absence, the motion passed unanimously."
  expect answers_on_fares(business) == ("?????", [(:unclear_voters, 3)])
}

test "words about a member that aren't known hold back the unanimous vote in their sentence" {
  words = each(
    "in Wu's absence",
    "without Wu",
    "with Wu away",
    "after the departure of Wu",
    "over Wu's objection",
    "following a walkout by Wu and Tsai",
    "with Wu declining to take part",
  )
  business = each(
    "Then, {words}, the motion passed unanimously.",
    "The motion, {words}, passed unanimously.",
    "The motion passed unanimously, {words}.",
    "The motion passed unanimously; this was {words}.",
  )
  expect (business, answers_on_fares(business)) == (business, ("?????", [(:unclear_voters, 3)]))
}

test "a mover, a seconder or the chair holds back nothing" {
  business = each(
    "Wu's motion passed unanimously.",
    "On a motion by Wu, seconded by Lin, it passed unanimously.",
    "Moved by Wu and Tsai, seconded by Lin, and carried unanimously.",
    "The motion moved by Wu passed unanimously.",
    "Wu moved that fares be cut, and the motion passed unanimously.",
    "Speaker Lin declared the motion adopted unanimously.",
    "With Lin in the chair, it passed unanimously.",
  )
  expect (business, answers_on_fares(business)) == (business, ("yyyyy", []))
}

expect answers_on_fares("Lin presided over the debate, which ended without a vote. It passed 5-0.")
  == ("yyyyy", [])

test "a count of nobody takes nothing from “unanimously”" {
  nobody = each("no abstentions", "none opposed")
  expect answers_on_fares("The motion passed unanimously, with {nobody}.") == ("yyyyy", [])
}

const empty_counts: List<Text> = [
  ", with no abstentions.",
  ", with none OTHERWISE.",
  ", with nobody OTHERWISE and no abstentions.",
  ", with no blank ballots.",
  ". No one abstained.",
  ".\nAbstentions: 0",
]

test "whoever is in the room, the votes are the same with a count of nobody as without it" {
  room = each("", "Wu left.", "Wu exited.", "Wu recused himself.", "Lin presided without a vote.")
  (verb, otherwise) = each(("passed", "opposed"), ("failed", "in favor"))
  result = "{room} It {verb} unanimously"
  business = result + each(empty_counts).replace("OTHERWISE", otherwise)
  expect (business, answers_on_fares(business)) == (business, answers_on_fares("{result}."))
}

test "a count of nobody beside “unanimously” is still compared with the names" {
  expect answers_on_fares("It passed unanimously, with no abstentions. Wu abstained.")
    == ("????A", [(:conflict(:too_many_named(:abstain, 1, 0)), 3)])
}

test "beside a count of somebody, “unanimously” only says that nobody was on the other side" {
  business = each(
    "It passed unanimously, with one abstention and none opposed.",
    "It passed unanimously, with none opposed and one member not voting.",
    "It failed unanimously, with none opposed.",
    "It passed, with none opposed.",
  )
  expect (business, answers_on_fares(business).0) == (business, "?????")
}
