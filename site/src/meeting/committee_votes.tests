// Nobody is credited with a vote that the council didn't take.
import ./five { answers, answers_on_fares, meeting_on_fares }
import ./meeting { Meeting }

const council_vote = "The motion passed 3-2, with Councilors Tsai and Wu opposed."

fn questions(meeting: Meeting) -> List<Text> {
  meeting.votes.map(vote => meeting.agenda.full_name(vote.record.question))
}

test "a committee's result leaves the motion for the council to decide" {
  result = each(
    "The Finance Committee approved the proposal unanimously.",
    "The proposal was passed unanimously in committee.",
  )
  meeting = meeting_on_fares("{result} {council_vote}")
  expect answers(meeting) == ("yyyNN", []) and questions(meeting) == ["Motion 1"]
  expect answers_on_fares(result) == ("", [(:no_result, 2)])
}

test "the council's vote on a committee's report, or on a referral, counts" {
  question = each("The committee's report", "The motion to refer it to the Finance Committee")
  business = "{question} was adopted 3-2, with Councilors Tsai and Wu opposed."
  expect answers_on_fares(business).0 == "yyyNN"
}
