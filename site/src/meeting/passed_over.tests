// A party's vote doesn't go to a member whom the minutes give a reason of their own to be away.
import ./five { answers }
import ./party_votes { party_meeting, whole_meeting }

const vote = "The motion passed 3-1, with Hill Towns opposed."

test "a member who is underlined by name, or left off the roll, is passed over with a note" {
  meeting = each(
    party_meeting("Councilor Wu stormed out. {vote}"),
    whole_meeting("Present: Lin, Chen, Huang, Tsai\nMotion 1: Bus fares\n{vote}"),
  )
  expect answers(meeting).0 == "???N?"
  expect meeting.flags is [flag]
    and flag.problem.severity == :note
    and flag.message(meeting.members).contains("Wu Tsung-han")
}

test "so is one who only arrives later" {
  minutes = """
    Four members were present.
    Motion 1: Bus fares
    The motion passed, with Hill Towns opposed.
    Motion 2: Parks
    Councilor Wu arrived late.
    """
  expect answers(whole_meeting(minutes)).0 == "???N?"
}

expect answers(
  whole_meeting("Motion 1: Bus fares\nThe motion passed 3-2, with Hill Towns opposed.")
) == ("yyyNN", [])
