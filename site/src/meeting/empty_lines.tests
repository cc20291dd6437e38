// A label with nobody after it doesn't part a vote from the lines under it.
import ./five { graded }
import ./party_votes { party_meeting }

test "an absence under an empty line counts for the vote" {
  lines = each("Noes:\nAbstain:", "Noes: -")
  expect graded(party_meeting("The motion passed unanimously.\n{lines}\nAbsent: Wu"))
    == ("yyyy-", [])
}

expect graded(party_meeting("The motion passed 4-1.\nNoes: Wu\nAbstain:\nAbsent: Tsai"))
  == ("???-N", [(:contradiction, 3)])
