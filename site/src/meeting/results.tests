// "Passed", "agreed to" and "unanimously" don't always say how the council decided the motion.
import ./five { answers_on_fares, meeting_on_fares }

test "a motion that falls short of unanimity isn't rejected by everyone" {
  business =
    each("The motion did not pass unanimously.", "The motion failed for lack of a unanimous vote.")
  expect not answers_on_fares(business).0.has('n')
}

test "agreeing to put a motion off, or to reject it, isn't passing it" {
  expect answers_on_fares("The council unanimously agreed to postpone the motion.").0 == ""
  expect answers_on_fares("The council unanimously agreed to reject the motion.") == ("nnnnn", [])
}
