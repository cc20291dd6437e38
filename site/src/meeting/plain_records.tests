// A result or a tally that's plainly written isn't lost.
import ./five { answers_on_fares }

const opposed = "with Councilors Tsai and Wu opposed"

test "a tally may follow what was approved" {
  expect answers_on_fares("The council approved the budget 3-2, {opposed}.") == ("yyyNN", [])
  expect answers_on_fares("The council approved Article 3-2, {opposed}.") == ("???NN", [])
}

const objects: List<Text> = [
  "the budget", "the 2027 budget", "the Harbor Plan", "a new bus service", "the Mayor's request",
  "the budget for the library", "higher fares", "Motion 1", "the budget as amended",
]

// Each ends in figures that count something other than votes.
const numbered: List<Text> = [
  "Article 3-2",
  "the new section 3-2",
  "the amendment to Article 3-2",
  "Ordinance No. 3-2",
  "Art. 3-2",
  "the change to § 3-2",
  "the budget for 2-3 years",
  "meals for grades 3-5",
  "the subsidy for children aged 3-5",
  "the change to district 4-1",
  "Route 5-0",
  "Annex 3-2",
  "the 3-2 split",
  "the Harbor 3-2 Plan",
  "the lease for the next 2-3 years",
  "the budget for a period of 2 to 3",
]

test "figures after the object are the tally just if they count votes" {
  (verb, figures) = (each("approved", "adopted", "passed"), each("3-2", "three to two"))
  (words, ballots) = each(
    objects.map(object => ("{object} {figures}", "yyyNN"))
      + numbered.map(object => ("{object}", "???NN"))
      + numbered.map(object => ("{object} by {figures}", "yyyNN"))
  )
  business = "The council {verb} {words}, {opposed}."
  expect (business, answers_on_fares(business).0) == (business, ballots)
}

test "such a tally may be another day's, or a committee's" {
  business = each(
    "The council approved the budget 5-0 at the last meeting.",
    "The committee approved the budget 5-0.",
  )
  expect answers_on_fares(business) == ("", [(:no_result, 2)])
}

test "the chair may say or note a result" {
  words = each("said that the motion passed", "noted that the motion had passed")
  expect answers_on_fares("The Speaker {words} 3-2, {opposed}.") == ("yyyNN", [])
  expect answers_on_fares("Councilor Lin {words} 3-2, {opposed}.") == ("", [(:no_result, 2)])
}
