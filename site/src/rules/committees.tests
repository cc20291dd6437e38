// Nobody is credited with a vote that the council didn't take.
import ../testing/five { answers_on_fares, meeting_on_fares }
import ../testing/shorthand { answers, questions }
import ../testing/wordings {
  CommitteeWords, as_sentence, committee_results, committee_voters, council_vote, fill_committee,
  pick,
}

test "a committee's result leaves the motion for the council to decide" {
  result = each(
    "The Finance Committee approved the proposal unanimously.",
    "The proposal was passed unanimously in committee.",
  )
  meeting = meeting_on_fares("{result} {council_vote}")
  expect answers(meeting) == ("yyyNN", []) and questions(meeting) == ["Motion 1"]
  expect answers_on_fares(result) == ("", [(:no_result, 2)])
}

test "a panel's or a commission's result leaves the motion for the council to decide" {
  body = each("The Planning Commission", "The review panel")
  meeting = meeting_on_fares("{body} approved the proposal unanimously. {council_vote}")
  expect answers(meeting) == ("yyyNN", []) and questions(meeting) == ["Motion 1"]
}

test "the council's vote on a committee's report, or on a referral, counts" {
  question = each("The committee's report", "The motion to refer it to the Finance Committee")
  business = "{question} was adopted 3-2, with Councilors Tsai and Wu opposed."
  expect answers_on_fares(business).0 == "yyyNN"
}

test "the council's votes are the same with a committee's result as without it" (
  drawn: CommitteeWords,
) {
  result = fill_committee(each(committee_results), drawn)
  sentence = as_sentence(result + pick(committee_voters, drawn.voters))
  for business in [
    "{sentence} {council_vote}",
    "{council_vote} {sentence}",
    "{sentence} Councilor Lin voted against.\nAyes: Wu, Tsai\n{council_vote}",
    as_sentence("{result}, but the council passed it 3-2, with Councilors Tsai and Wu opposed"),
  ] {
    meeting = meeting_on_fares(business)
    expect (business, answers(meeting), questions(meeting))
      == (business, ("yyyNN", []), ["Motion 1"])
  }
}

const council_results: List<Text> = [
  "the report of COMMITTEE was adopted",
  "COMMITTEE's recommendation passed",
  "COMMITTEE presented its report, which was adopted",
  "the council adopted the report by COMMITTEE on a vote of",
  "the council voted to accept the advice of COMMITTEE, and the motion passed",
  "on the recommendation of COMMITTEE, the motion passed",
  "after a long debate in COMMITTEE, the motion passed",
  "the motion, as amended in COMMITTEE, passed",
  "the motion to dissolve COMMITTEE passed",
  "the referral to COMMITTEE was approved",
  "the proposal, which COMMITTEE had VERB TALLY, passed",
  "the proposal, VERB TALLY by COMMITTEE, was adopted",
  "after COMMITTEE VERB the amendment TALLY, the motion passed",
]

test "the council's vote counts, whatever its sentence says of a committee" (
  drawn: CommitteeWords,
) {
  business =
    as_sentence("{fill_committee(each(council_results), drawn)} 3-2, with Tsai and Wu opposed")
  meeting = meeting_on_fares(business)
  expect (answers(meeting), questions(meeting)) == (("yyyNN", []), ["Motion 1"])
}

test "a committee's vote may have no phrase for its result" {
  result = each(
    "The Finance Committee recommended approval by a vote of 3-0.",
    "The committee did not approve the proposal; the vote was 1-2.",
    "The committee approved the proposal. The vote was unanimous.",
    "Councilor Lin voted against it in committee.",
  )
  expect answers_on_fares("{result} {council_vote}") == ("yyyNN", [])
}

test "the council's names and figures aren't taken for the committee's" {
  business = each(
    "The committee approved it 2-1. The vote was 4-1, with Wu opposed. The motion passed.",
    "The committee approved it 2-1. The motion passed 4-1. Councilor Wu voted against.",
    "The motion passed 4-1, having been rejected in committee. Councilor Wu voted against.",
    "The motion passed 4-1. Committee Chair Wu voted against.",
  )
  expect answers_on_fares(business) == ("yyyyN", [])
}

test "an abstention or an absence beside a committee's result may be the council's too" {
  expect answers_on_fares("The committee approved it. Wu recused himself. It passed unanimously.")
    == ("?????", [(:unclear_voters, 4)])
  expect answers_on_fares("The committee approved it, with Wu absent. It passed unanimously.")
    == ("?????", [(:unclear_attendance, 3)])
}

expect questions(meeting_on_fares("Wu's amendment, which the committee rejected, passed 5-0."))
  == ["Amendment 1 to Motion 1"]

test "a solar panel, a commissioner or “to commission” is no committee" {
  subject = each(
    "The motion to install solar panels",
    "The solar panel subsidy",
    "The motion to commission a study",
    "Commissioner Kao's proposal",
    "The panelists' request",
  )
  business = "{subject} passed 3-2, with Councilors Tsai and Wu opposed."
  expect (business, answers_on_fares(business)) == (business, ("yyyNN", []))
}
