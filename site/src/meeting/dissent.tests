// Clerks use "dissenting" for either side of a question that failed.
import ../counting/evidence { Counts }
import ./five { answers, answers_on_fares, meeting_on_fares }

test "a dissent from a failed question records no vote" {
  meeting = meeting_on_fares("The motion failed 1-4, with Councilor Wu dissenting.")
  expect answers(meeting) == ("?????", [(:unclear_voters, 3)])
  expect meeting.votes[0].reckoning.tally == :counted(Counts { yes: 1, no: 4 })
}

expect answers_on_fares("The motion passed 4-1, with Councilor Wu dissenting.") == ("yyyyN", [])
