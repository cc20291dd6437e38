// Some words mean just what a phrase does, whichever phrases a volunteer has saved.
import ./five { answers_on_fares, graded_on_fares }

const unanimous = "The motion passed unanimously"

test "an absence, a blank ballot or a boycott holds back a unanimous vote" {
  business = each(
    "{unanimous}, with one absence.",
    "{unanimous}, with a blank ballot.",
    "The opposition boycotted the vote. {unanimous}.",
  )
  (ballots, flags) = graded_on_fares(business)
  expect (business, ballots, flags.size) == (business, "?????", 1)
}

expect answers_on_fares("Chief Whip Wu left the chamber. {unanimous}.") == ("yyyy-", [])
