// A member who says that they will stand aside gets no vote against their word.
import ../testing/five { answers_on_fares, graded_on_fares }
import ../testing/wordings { unanimous }
import ./flags { Severity }

test "a member who says that they will stand aside isn't given a Yes" {
  promise = each(
    "would recuse himself",
    "would not vote",
    "will not be voting",
    "would not take part in the vote",
  )
  business = """
    Councilor Wu said that he {promise}. The motion passed {each("unanimously", "5-0")}.
    Motion 2: Parks
    {unanimous}
    """
  expect answers_on_fares(business) == ("????? yyyyy", [(:no_room_for(:no_vote), 3)])
}

test "a vote that bears them out isn't flagged" {
  business = """
    Councilor Wu said that he would not vote.
    The motion passed unanimously, with Councilor Wu not voting.
    """
  expect answers_on_fares(business) == ("yyyyX", [])
}

test "“would not vote for it” is only an opinion" {
  business = """
    Councilor Wu said that he would not vote for it.
    The motion passed 4-1, with Councilor Wu opposed.
    """
  expect answers_on_fares(business) == ("yyyyN", [])
}

const promises: List<Text> = [
  "would recuse himself",
  "will recuse herself from the vote",
  "would have to recuse himself",
  "would be recusing himself",
  "would not vote",
  "won't vote on it",
  "wouldn’t be voting",
  "would therefore not vote",
  "would stay and not vote",
  "will not take part in the vote",
  "would not be taking part in the debate or the vote",
  "would not participate in the vote",
  "would not vote for personal reasons",
  "would not vote for or against it",
  "would not vote to avoid a conflict",
]

// In each of these Wu makes the promise, which stands for `@`.
const tellings: List<Text> = [
  "Councilor Wu said that he @.",
  "Wu explained that she had an interest and @.",
  "Wu said that because he was not impartial he @.",
  "The Speaker noted that Councilor Wu @.",
  "Lin said that Chen was wrong and that Wu @.",
  "Wu said, “The Mayor is my cousin, so I @.”",
  "“I @,” Wu said.",
  "Wu said that he had an interest; he @.",
  "Lin moved that fares be cut, though Wu @.",
]

test "however it's put, a promise to stand aside records nothing and is never overruled" {
  promise = each(tellings).replace("@", each(promises))
  (tally, ballots) = each(
    ("unanimously", "?????"),
    ("4-1, with Tsai opposed", "???N?"),
    ("4-0, with Tsai not voting", "???X?"),
    ("unanimously, with Wu not voting", "yyyyX"),
  )
  business = "{promise} The motion passed {tally}.\nMotion 2: Parks\n{unanimous}"
  flags: List<(Severity, Int)> = if ballots.has('?') { [(:unclear, 3)] } else { [] }
  expect (business, graded_on_fares(business)) == (business, ("{ballots} yyyyy", flags))
}

test "the speech may go on in a sentence of its own" {
  business = "Wu said that he had an interest. He {each(promises)}. {unanimous}"
  expect (business, graded_on_fares(business)) == (business, ("?????", [(:unclear, 4)]))
}

test "wherever it's made, a promise lasts until its motion is decided" {
  promise = "Wu said that he {each("would abstain", "would recuse himself", "will not vote")}"
  amendment = "Lin moved an amendment. The amendment passed unanimously."
  (business, ballots) = each(
    ("{promise}. {amendment} {unanimous}", "????? ?????"),
    ("{amendment} {promise}. {unanimous}", "????? ?????"),
    ("{unanimous} {promise} on Motion 2.\nMotion 2: Parks\n{unanimous}", "????? ?????"),
    ("It passed unanimously, with Wu not voting. Wu explained that he would not vote.", "yyyyX"),
  )
  found = graded_on_fares("{business}\nMotion 3: Roads\n{unanimous}").0
  expect (business, found) == (business, "{ballots} yyyyy")
}

test "a promise on all items is tried against every vote" {
  promise = each("recuse himself from", "not vote on", "not take part in the vote on")
  business = "Wu said he would {promise} all items. {unanimous}\nMotion 2: Parks\n{unanimous}"
  expect (business, graded_on_fares(business)) == (business, ("????? ?????", [(:unclear, 3)]))
}

test "an opinion, a denial or talk of others holds back nothing" {
  words = each(
    "he @ not vote for it",
    "he @ not vote for a fare increase",
    "he @ not vote for it for two reasons",
    "he @ not be voting in favor",
    "he @ not vote against the budget",
    "he @ not vote to raise fares",
    "he @ vote against it",
    "he @ not recuse himself",
    "he @ never recuse himself",
    "he @ not take part in the debate",
    "nobody @ recuse himself",
    "the Mayor @ recuse himself",
    "the council @ not vote twice",
    "he @ listen to those who do not vote",
  )
  business = "Wu said that {words.replace("@", each("would", "will"))}. {unanimous}"
  expect (business, answers_on_fares(business)) == (business, ("yyyyy", []))
}
