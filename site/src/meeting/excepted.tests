// A member whom a sentence excepts is never given what it says of the rest.
import ../counting/evidence { Counts }
import ./five { answers, answers_on_fares, five }
import ./meeting { Meeting, reconstruct }

fn opened_with(opening: Str, business: Str) -> Meeting {
  reconstruct("{opening}\nMotion 1: Bus fares\n{business}", five)
}

test "a member who is excepted from those present is absent" {
  words = each("except", "with the exception of", "apart from", "other than")
  opening = "All members were present, {words} Councilor Wu."
  meeting = opened_with(opening, "The motion passed 3-1, with Councilor Tsai opposed.")
  expect answers(meeting) == ("yyyN-", []) and meeting.votes[0].citations(4) == [1]
  expect answers(opened_with(opening, "The motion passed unanimously.")) == ("yyyy-", [])
}

test "a tally that needs the excepted member is a contradiction" {
  meeting = opened_with(
    "All members were present, with the exception of Councilor Wu.",
    "The motion passed 4-1, with Councilor Tsai opposed.",
  )
  expect answers(meeting) == ("???N-", [(:conflict(:too_few_members(4, 3)), 3)])
  expect meeting.votes[0].reckoning.tally == :counted(Counts { yes: 4, no: 1 })
}

test "“not all members” puts nobody in the room" {
  meeting = opened_with("Not all members were present.", "The motion passed unanimously.")
  expect answers(meeting) == ("?????", [])
}

test "an exception to a vote is unclear" {
  sentence = each(
    "All members except Councilor Wu voted in favor.",
    "All members other than Councilor Wu voted in favor.",
    "Everyone but Councilor Wu voted for it.",
  )
  expect answers_on_fares("The motion passed 4-1. {sentence}") == ("?????", [(:unclear_voters, 4)])
}
