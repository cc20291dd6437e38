// A result or a tally that's plainly written isn't lost.
import ./five { answers_on_fares }

const opposed = "with Councilors Tsai and Wu opposed"

test "a tally may follow what was approved" {
  expect answers_on_fares("The council approved the budget 3-2, {opposed}.") == ("yyyNN", [])
  expect answers_on_fares("The council approved Article 3-2, {opposed}.") == ("???NN", [])
}
