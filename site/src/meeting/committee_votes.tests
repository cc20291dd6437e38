// Nobody is credited with a vote that the council didn't take.
import ./five { answers, answers_on_fares, meeting_on_fares, pick }
import ./meeting { Meeting }

const council_vote = "The motion passed 3-2, with Councilors Tsai and Wu opposed."

fn questions(meeting: Meeting) -> List<Text> {
  meeting.votes.map(vote => meeting.agenda.full_name(vote.record.question))
}

test "a committee's result leaves the motion for the council to decide" {
  result = each(
    "The Finance Committee approved the proposal unanimously.",
    "The proposal was passed unanimously in committee.",
  )
  meeting = meeting_on_fares("{result} {council_vote}")
  expect answers(meeting) == ("yyyNN", []) and questions(meeting) == ["Motion 1"]
  expect answers_on_fares(result) == ("", [(:no_result, 2)])
}

test "so does a panel's or a commission's" {
  body = each("The Planning Commission", "The review panel")
  meeting = meeting_on_fares("{body} approved the proposal unanimously. {council_vote}")
  expect answers(meeting) == ("yyyNN", []) and questions(meeting) == ["Motion 1"]
}

test "the council's vote on a committee's report, or on a referral, counts" {
  question = each("The committee's report", "The motion to refer it to the Finance Committee")
  business = "{question} was adopted 3-2, with Councilors Tsai and Wu opposed."
  expect answers_on_fares(business).0 == "yyyNN"
}

const committees: List<Text> = [
  "the committee", "the Finance Committee", "the Committee on Ways and Means", "a subcommittee",
  "the standing finance committee", "the council's Public Works Committee", "the panel",
  "the Planning Commission", "the Commission on Ways and Means", "a review panel",
]

// Each is filled with a committee, a verb and a tally.
const committee_results: List<Text> = [
  "COMMITTEE VERB the proposal TALLY",
  "on Monday COMMITTEE VERB it TALLY",
  "COMMITTEE had already VERB the motion TALLY",
  "COMMITTEE met last week and VERB the proposal TALLY",
  "COMMITTEE, chaired by Councilor Lin, VERB the proposal TALLY",
  "COMMITTEE VERB the amendment, and VERB the motion TALLY",
  "COMMITTEE reported that the proposal had been VERB TALLY",
  "members of COMMITTEE voted TALLY to approve the proposal",
  "the proposal was referred to COMMITTEE, which VERB it TALLY",
  "the proposal went to COMMITTEE, where it was VERB TALLY",
  "the proposal was VERB TALLY by COMMITTEE",
  "the proposal was VERB by COMMITTEE TALLY",
  "the proposal was VERB TALLY in committee",
  "the proposal was VERB TALLY at a meeting of COMMITTEE",
  "in COMMITTEE, the proposal was VERB TALLY",
  "at the committee stage the proposal was VERB TALLY",
]

const committee_voters: List<Text> = [
  "",
  ", with Councilor Lin opposed",
  ", with Councilors Chen and Wu abstaining",
  "; Councilor Huang voted against",
]

pub data Drawn { committee: u8, verb: u8, tally: u8, voters: u8 }

fn fill(pattern: Str, drawn: Drawn) -> Text {
  pattern
    .replace("COMMITTEE", pick(committees, drawn.committee))
    .replace("VERB", pick(["approved", "passed", "rejected", "adopted"], drawn.verb))
    .replace("TALLY", pick(["unanimously", "2-1", "by a vote of three to one"], drawn.tally))
}

fn as_sentence(words: Str) -> Text { "{words[..1].upper_ascii()}{words[1..]}." }

pub fn write_committee_result(pattern: u8, drawn: Drawn) -> Text {
  as_sentence(fill(pick(committee_results, pattern), drawn) + pick(committee_voters, drawn.voters))
}

test "the council's votes are the same with a committee's result as without it" (drawn: Drawn) {
  result = fill(each(committee_results), drawn)
  sentence = as_sentence(result + pick(committee_voters, drawn.voters))
  for business in [
    "{sentence} {council_vote}",
    "{council_vote} {sentence}",
    "{sentence} Councilor Lin voted against.\nAyes: Wu, Tsai\n{council_vote}",
    as_sentence("{result}, but the council passed it 3-2, with Councilors Tsai and Wu opposed"),
  ] {
    meeting = meeting_on_fares(business)
    expect (business, answers(meeting), questions(meeting))
      == (business, ("yyyNN", []), ["Motion 1"])
  }
}

const council_results: List<Text> = [
  "the report of COMMITTEE was adopted",
  "COMMITTEE's recommendation passed",
  "COMMITTEE presented its report, which was adopted",
  "the council adopted the report by COMMITTEE on a vote of",
  "the council voted to accept the advice of COMMITTEE, and the motion passed",
  "on the recommendation of COMMITTEE, the motion passed",
  "after a long debate in COMMITTEE, the motion passed",
  "the motion, as amended in COMMITTEE, passed",
  "the motion to dissolve COMMITTEE passed",
  "the referral to COMMITTEE was approved",
  "the proposal, which COMMITTEE had VERB TALLY, passed",
  "the proposal, VERB TALLY by COMMITTEE, was adopted",
  "after COMMITTEE VERB the amendment TALLY, the motion passed",
]

test "the council's vote counts, whatever its sentence says of a committee" (drawn: Drawn) {
  business = as_sentence("{fill(each(council_results), drawn)} 3-2, with Tsai and Wu opposed")
  meeting = meeting_on_fares(business)
  expect (answers(meeting), questions(meeting)) == (("yyyNN", []), ["Motion 1"])
}

test "a committee's vote may have no phrase for its result" {
  result = each(
    "The Finance Committee recommended approval by a vote of 3-0.",
    "The committee did not approve the proposal; the vote was 1-2.",
    "The committee approved the proposal. The vote was unanimous.",
    "Councilor Lin voted against it in committee.",
  )
  expect answers_on_fares("{result} {council_vote}") == ("yyyNN", [])
}

test "the council's names and figures aren't taken for the committee's" {
  business = each(
    "The committee approved it 2-1. The vote was 4-1, with Wu opposed. The motion passed.",
    "The committee approved it 2-1. The motion passed 4-1. Councilor Wu voted against.",
    "The motion passed 4-1, having been rejected in committee. Councilor Wu voted against.",
    "The motion passed 4-1. Committee Chair Wu voted against.",
  )
  expect answers_on_fares(business) == ("yyyyN", [])
}

test "an abstention or an absence beside a committee's result may be the council's too" {
  expect answers_on_fares("The committee approved it. Wu recused himself. It passed unanimously.")
    == ("?????", [(:unclear_voters, 4)])
  expect answers_on_fares("The committee approved it, with Wu absent. It passed unanimously.")
    == ("?????", [(:unclear_attendance, 3)])
}

expect questions(meeting_on_fares("Wu's amendment, which the committee rejected, passed 5-0."))
  == ["Amendment 1 to Motion 1"]

test "those words have other uses" {
  subject = each(
    "The motion to install solar panels",
    "The solar panel subsidy",
    "The motion to commission a study",
    "Commissioner Kao's proposal",
    "The panelists' request",
  )
  business = "{subject} passed 3-2, with Councilors Tsai and Wu opposed."
  expect (business, answers_on_fares(business)) == (business, ("yyyNN", []))
}
