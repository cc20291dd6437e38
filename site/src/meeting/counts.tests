// A number that stands before "in favor" or "absent" isn't always the number who were.
import ../counting/evidence { Choice }
import ./five { answers_on_fares, meeting_on_fares }

test "the size of the council isn't taken for a tally" {
  business = "It passed. Four of the five members voted in favor."
  expect answers_on_fares(business) == ("?????", [])
  expect meeting_on_fares(business).votes[0].reckoning.tally.count(Choice.yes) == 4
}
