// A result or a tally that's plainly written isn't lost.
import ../testing/five { answers_on_fares, ballots_on_fares }

const opposed = "with Councilors Tsai and Wu opposed"

test "a tally may follow what was approved" {
  expect answers_on_fares("The council approved the budget 3-2, {opposed}.") == ("yyyNN", [])
  expect answers_on_fares("The council approved Article 3-2, {opposed}.") == ("???NN", [])
}

const objects: List<Text> = [
  "the budget",
  "the 2027 budget",
  "the Harbor Plan",
  "a new bus route",
  "the Mayor's request",
  "the budget for the library",
  "higher fares",
  "the resolution",
  "the new ordinance",
  "Article 5",
  "Motion 1",
  "the budget as amended",
]

// Each ends in figures that count something other than votes.
const numbered: List<Text> = [
  "Article 3-2",
  "the new section 3-2",
  "the amendment to Article 3-2",
  "Ordinance No. 3-2",
  "Art. 3-2",
  "the change to § 3-2",
  "the budget for 2-3 years",
  "meals for grades 3-5",
  "the subsidy for children aged 3-5",
  "the change to district 4-1",
  "Route 5-0",
  "resolution 3-2",
  "the Parks Ordinance 3-2",
  "Annex 3-2",
  "the 3-2 split",
  "the Harbor 3-2 Plan",
  "the lease for the next 2-3 years",
  "the budget for a period of 2 to 3",
]

test "figures after the object are the tally just if they count votes" {
  (verb, figures) = (each("approved", "adopted", "passed"), each("3-2", "three to two"))
  (words, ballots) = each(
    objects.map(object => ("{object} {figures}", "yyyNN"))
      + numbered.map(object => ("{object}", "???NN"))
      + numbered.map(object => ("{object} by {figures}", "yyyNN"))
  )
  business = "The council {verb} {words}, {opposed}."
  expect (business, answers_on_fares(business).0) == (business, ballots)
}

test "such a tally may be another day's, or a committee's" {
  business = each(
    "The council approved the budget 5-0 at the last meeting.",
    "The committee approved the budget 5-0.",
  )
  expect answers_on_fares(business) == ("", [(:no_result, 2)])
}

test "the chair may say or note a result" {
  words = each("said that the motion passed", "noted that the motion had passed")
  expect answers_on_fares("The Speaker {words} 3-2, {opposed}.") == ("yyyNN", [])
  expect answers_on_fares("Councilor Lin {words} 3-2, {opposed}.") == ("", [(:no_result, 2)])
}

// Each has what comes first, and who then speaks.
const chairs: List<(Text, Text)> = [
  ("", "The Speaker"),
  ("", "The chair then"),
  ("", "Speaker Lin"),
  ("", "The Council Speaker"),
  ("", "Lin, presiding,"),
  ("", "The Speaker, Councilor Lin,"),
  ("", "At 10:00 Speaker Lin"),
  ("Lin presided.", "Councilor Lin"),
  ("Lin presided.", "The Speaker"),
  ("Lin presided. Chen took the chair.", "Deputy Speaker Chen"),
]

const others: List<(Text, Text)> = [
  ("", "Councilor Lin"),
  ("", "The Mayor"),
  ("", "A speaker"),
  ("", "The next speaker"),
  ("", "The Deputy Speaker"),
  ("", "Committee Chair Lin"),
  ("", "The chair of the panel"),
  ("Lin presided.", "Chen"),
  ("Lin presided. Chen took the chair.", "Speaker Lin"),
]

const results: List<Text> = [
  "the motion passed 3-2, with Tsai and Wu opposed",
  "it had been rejected unanimously",
  "Motion 1 carried 5-0",
  "the agenda was adopted unanimously",
  "the budget had passed unanimously, with Wu abstaining",
  "the motion to cut fares was adopted",
]

test "from the chair, it's the same as a result that's stated" {
  (opening, speaker) = each(chairs)
  result = each(results)
  business = "{opening} {speaker} {each("said", "noted", "said that", "noted that")} {result}."
  expect (business, answers_on_fares(business))
    == (business, answers_on_fares("{opening} Then, {result}."))
}

test "from anyone else, it's talk" {
  (opening, speaker) = each(others)
  business = "{opening} {speaker} {each("said", "noted")} that {each(results)}."
  expect (business, answers_on_fares(business)) == (business, ("", [(:no_result, 2)]))
}

test "and so is the rest of what the chair says" {
  words = each(
    "recalled that the motion passed 5-0",
    "said that a similar motion passed 5-0",
    "said that the motion would have passed 5-0",
    "said that he hoped the motion passed 5-0",
    "said that if the motion passed 5-0, fares would fall",
    "said that the motion passed 5-0 last year",
    "noted that the committee had approved it 5-0",
    "said that the motion had not yet passed 5-0",
  )
  expect (words, answers_on_fares("The Speaker {words}.")) == (words, ("", [(:no_result, 2)]))
}

// A result that the chair repeats is no second vote.
test ballots_on_fares {
  "It passed. The Speaker said that the motion passed 5-0."                       => "yyyyy"
  "It passed 5-0. Time passed. The Speaker noted that the motion had passed 5-0." => "yyyyy"
  "It passed 5-0.\nMotion 2: Parks\nThe Speaker noted that Motion 1 had passed. It failed 0-5." => "yyyyy nnnnn"
  "It passed 5-0. Parks came next. The Speaker said that the motion failed 0-5."  => "yyyyy nnnnn"
  "The Speaker said, “The motion passed 5-0.”"                                    => "yyyyy"
  "The agenda was adopted 5-0. The Speaker said that the motion failed 0-5."      => "yyyyy nnnnn"
}
