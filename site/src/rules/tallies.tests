// Which words and figures are a result or a tally.
import ../counting/evidence { Choice }
import ../meeting/flags { Problem }
import ../reading/statements { Outcome }
import ../report/wording { tally_text }
import ../testing/five { answers_on_fares, meeting_on_fares }
import ../testing/shorthand { answers }

// "Passed", "agreed to" and "unanimously" don't always say how the council decided the motion.

test "a motion that falls short of unanimity isn't rejected by everyone" {
  business =
    each("The motion did not pass unanimously.", "The motion failed for lack of a unanimous vote.")
  expect not answers_on_fares(business).0.has('n')
}

test "agreeing to put a motion off, or to reject it, isn't passing it" {
  meeting = meeting_on_fares("The council unanimously agreed to postpone the motion.")
  expect meeting.votes.map(vote => meeting.agenda.full_name(vote.record.question))
    == ["Procedural motion on Motion 1"]
  expect answers_on_fares("The council unanimously agreed to reject the motion.") == ("nnnnn", [])
}

test "everyone is given a vote only if the words say that they all voted that way" {
  (business, is_unanimous) = each(
    ("The motion RESULT unanimously.", true),
    ("The motion RESULT by a unanimous vote.", true),
    ("By a unanimous vote, the motion RESULT.", true),
    ("The vote was unanimous, and the motion RESULT.", true),
    ("The motion RESULT virtually unanimously.", false),
    ("The motion RESULT by a near unanimous vote.", false),
    ("The motion RESULT, though not quite unanimously.", false),
    ("The motion RESULT without a unanimous vote.", false),
    ("The motion RESULT for want of a unanimous vote.", false),
    ("The motion required unanimous approval and RESULT.", false),
    ("The motion, which needed a unanimous vote, RESULT.", false),
  )
  (verb, all) = each(("passed", "yyyyy"), ("was adopted", "yyyyy"), ("was rejected", "nnnnn"))
  text = business.replace("RESULT", verb)
  expect (text, answers_on_fares(text).0) == (text, if is_unanimous { all } else { "?????" })
}

test "a result that's denied takes no vote from “unanimously”" {
  verb = each("did not pass", "was not adopted", "wasn't approved", "failed to pass")
  expect answers_on_fares("The motion {verb} unanimously.").0 == "?????"
}

test "the motion passes only if that's what was agreed to" {
  (deed, outcome) = each(
    ("the motion", some(Outcome.passed)),
    ("it", some(Outcome.passed)),
    ("adopt the motion", some(Outcome.passed)),
    ("reject the motion", some(Outcome.failed)),
    ("withdraw the motion", none),
    ("defer it", none),
    ("put the motion to a vote", none),
    ("vote by roll call", none),
    ("hear the Mayor", none),
  )
  business = each("The council unanimously agreed to {deed}.", "The council agreed to {deed}, 5-0.")
  expect (business, meeting_on_fares(business).vote_on(0)?.record.outcome) == (business, outcome)
}

test "a unanimous vote to do something else lends nothing to the motion" {
  deed = each("postpone it", "close debate", "hear the Mayor", "vote by roll call")
  verb = each("voted unanimously", "unanimously voted", "unanimously agreed")
  business = "The council {verb} to {deed}. The main motion passed."
  expect (business, meeting_on_fares(business).vote_on(0)?.ballot(0)) == (business, :unknown)
}

test "a motion may be agreed to, with nothing after" {
  tally = each("unanimously", "5-0", "by a vote of 5 to 0", "as amended, 5-0", "with 5 in favor")
  expect answers_on_fares("The motion was agreed to {tally}.") == ("yyyyy", [])
}

expect not answers_on_fares("It passed 4-1. Wu did not vote for it.").0.has('X')

test "a side that a member didn't take records nothing, and is flagged" {
  side = each("for the motion", "in favor", "against it", "yes", "no", "to approve it")
  tally = each("4-1", "unanimously")
  expect answers_on_fares("It passed {tally}. Wu did not vote {side}.")
    == ("?????", [(:unclear_voters, 4)])
}

test "a reason for not voting leaves that recorded" {
  reason = each("on the motion", "for personal reasons", "because of an interest")
  expect answers_on_fares("It passed 4-0. Wu did not vote {reason}.") == ("yyyyX", [])
}

// A result or a tally that's plainly written isn't lost.

const opposed = "with Councilors Tsai and Wu opposed"

test "a tally may follow what was approved" {
  expect answers_on_fares("The council approved the budget 3-2, {opposed}.") == ("yyyNN", [])
  expect answers_on_fares("The council approved Article 3-2, {opposed}.") == ("???NN", [])
}

const objects: List<Text> = [
  "the budget",
  "the 2027 budget",
  "the Harbor Plan",
  "a new bus route",
  "the Mayor's request",
  "the budget for the library",
  "higher fares",
  "the resolution",
  "the new ordinance",
  "Article 5",
  "Motion 1",
  "the budget as amended",
]

// Each ends in figures that count something other than votes.
const numbered: List<Text> = [
  "Article 3-2",
  "the new section 3-2",
  "the amendment to Article 3-2",
  "Ordinance No. 3-2",
  "Art. 3-2",
  "the change to § 3-2",
  "the budget for 2-3 years",
  "meals for grades 3-5",
  "the subsidy for children aged 3-5",
  "the change to district 4-1",
  "Route 5-0",
  "resolution 3-2",
  "the Parks Ordinance 3-2",
  "Annex 3-2",
  "the 3-2 split",
  "the Harbor 3-2 Plan",
  "the lease for the next 2-3 years",
  "the budget for a period of 2 to 3",
]

test "figures after the object are the tally just if they count votes" {
  (verb, figures) = (each("approved", "adopted", "passed"), each("3-2", "three to two"))
  (words, ballots) = each(
    objects.map(object => ("{object} {figures}", "yyyNN"))
      + numbered.map(object => ("{object}", "???NN"))
      + numbered.map(object => ("{object} by {figures}", "yyyNN"))
  )
  business = "The council {verb} {words}, {opposed}."
  expect (business, answers_on_fares(business).0) == (business, ballots)
}

test "a tally after what was approved may be another day's, or a committee's" {
  business = each(
    "The council approved the budget 5-0 at the last meeting.",
    "The committee approved the budget 5-0.",
  )
  expect answers_on_fares(business) == ("", [(:no_result, 2)])
}

// "Three votes against two" gives both sides.

fn counted(business: Str) -> (Text, Text, List<Problem>) {
  meeting = meeting_on_fares(business)
  (ballots, flags) = answers(meeting)
  (tally_text(meeting.votes[0]), ballots, flags.map(((problem, _)) => problem))
}

expect counted("The motion passed by three votes against two, with Tsai and Wu opposed.")
  == ("3 in favor, 2 against", "yyyNN", [])

test "any score reads the same with “against” as with “to”" {
  (first, second) = (each("three", "4", "two", "one"), each("two", "1", "3", "none"))
  score = each("{first} @ {second}", "{first} votes @ {second}", "{first} votes @ {second} votes")
  lead = each("passed by", "failed by", "passed", "was adopted, by a vote of")
  ending = each("", ", with Wu opposed", " with one abstention", " on a roll call")
  business = "The motion {lead} {score}{ending}."
  expect (business, counted(business.replace("@", "against")))
    == (business, counted(business.replace("@", "to")))
}

test counted {
  "It passed with three votes against two."       => ("3 in favor, 2 against", "?????", [])
  "It passed. Ayes 3 against 2."                  => ("3 in favor, 2 against", "?????", [])
  "It passed. For: 3 against 2."                  => ("3 in favor, 2 against", "?????", [])
  "It failed, with 3 against 2 in favor."         => ("2 in favor, 3 against", "?????", [])
  "It passed, 3 in favor 1 against 1 abstaining." => ("3 in favor, 1 against, 1 abstaining", "?????", [])
}

// A number that stands before "in favor" or "absent" isn't always the number who were.

test "the size of the council isn't taken for a tally" {
  business = "It passed. Four of the five members voted in favor."
  expect answers_on_fares(business) == ("?????", [])
  expect meeting_on_fares(business).votes[0].reckoning.tally.count(Choice.yes) == 4
}

const exact_counts: List<Text> = [
  "PART members", "PART of the members", "PART of them", "PART of 5", "PART of the five members",
  "PART out of five councilors", "PART out of the 5 members", "a total of PART members",
]

const loose_counts: List<Text> = [
  "at least PART members", "more than PART members", "about PART councilors",
  "most of the PART members", "a majority of the PART members", "Wu and PART members",
]

const number_words: List<Text> = ["none", "one", "two", "three", "four"]

test "a side has the number of those who took it, and only if that's given exactly" (
  part: u8,
  is_spelled: Bool,
) {
  count = u16(part % 5)
  number = if is_spelled { number_words[Int(count)] } else { "{count}" }
  (wording, expected) =
    each(exact_counts.map(words => (words, some(count))) + loose_counts.map(words => (words, none)))
  (side, verb) = each(
    (Choice.yes, "voted in favor"),
    (Choice.no, "voted against"),
    (Choice.abstain, "abstained"),
  )
  business = "It passed, and {wording.replace("PART", number)} {verb}."
  expect (business, meeting_on_fares(business).votes[0].reckoning.tally.count(side))
    == (business, expected)
}

test "a headcount is read as a tally is" {
  count = each(1, 2)
  wording = each(exact_counts).replace("PART", "{count}")
  (_, flags) = answers_on_fares("Wu left. At noon {wording} were absent. It passed 4-0.")
  expect flags == if count == 1 { [] } else { [(:headcount(:absent, 2, 1), 4)] }
}
