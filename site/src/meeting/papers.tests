// Adopting the agenda or the minutes is no vote on the motion on the floor.
import ./five { answers, five, meeting_on_fares }
import ./meeting { Meeting, reconstruct }

const council_vote = "The motion passed 3-2, with Councilors Tsai and Wu opposed."

fn questions(meeting: Meeting) -> List<Text> {
  meeting.votes.map(vote => meeting.agenda.full_name(vote.record.question))
}

test "the agenda is a question of its own" {
  meeting = meeting_on_fares("The agenda was adopted unanimously. {council_vote}")
  expect answers(meeting) == ("yyyyy yyyNN", [])
  expect questions(meeting) == ["Adoption of the agenda", "Motion 1"]
}

test "an item whose title names the minutes is decided by their approval" {
  minutes = """
    All members were present.
    Item 1: Approval of the minutes
    The minutes were approved unanimously.
    """
  meeting = reconstruct(minutes, five)
  expect answers(meeting) == ("yyyyy", []) and questions(meeting) == ["Motion 1"]
}
