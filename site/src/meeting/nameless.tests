// A vote that has no name to it still has to be somebody's.
import ./five { answers_on_fares }

test "nobody gets a Yes from a tally that has no room for the Speaker's No" {
  (ballots, flags) = answers_on_fares("It passed 5-0. The Speaker voted against.")
  expect ballots == "?????" and flags.map(flag => flag.1) == [4]
}

test "nor from one that has no room for a member who didn't vote" {
  business = each(
    "It passed 5-0, with one member not voting.",
    "The Speaker presided without a vote. It passed 5-0.",
  )
  (ballots, flags) = answers_on_fares(business)
  expect ballots == "?????" and flags.map(flag => flag.1) == [3]
}
