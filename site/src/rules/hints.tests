// No vote is deduced against a hint, which is a vote that's mentioned but recorded for nobody.
import ../counting/evidence { Choice }
import ../meeting/flags { Severity }
import ../testing/five { answers_on_fares, graded_on_fares }
import ../testing/wordings { crowds, groups, those, unanimous, write_names }

// A vote that has no name to it still has to be somebody's.

test "nobody gets a Yes from a tally that has no room for the Speaker's No" {
  expect answers_on_fares("It passed 5-0. The Speaker voted against.")
    == ("?????", [(:no_room_for(:no), 4)])
}

test "nobody gets a Yes from a tally that has no room for a member who didn't vote" {
  business = each(
    "It passed 5-0, with one member not voting.",
    "The Speaker presided without a vote. It passed 5-0.",
  )
  expect answers_on_fares(business) == ("?????", [(:no_room_for(:no_vote), 3)])
}

expect answers_on_fares("It passed 5-0. None of the members opposed.") == ("yyyyy", [])
expect answers_on_fares("Wu left. It passed 4-0, with one member not voting.") == ("yyyy-", [])

expect answers_on_fares("Wu left. The Speaker presided without a vote. It passed 4-0.")
  == ("????-", [(:no_room_for(:no_vote), 4)])

table verb_for(choice: Choice) -> Text {
  :yes     => "voted in favor"
  :no      => "voted against"
  :abstain => "abstained"
  :no_vote => "did not vote"
}

// All but the Ayes are named, so the Ayes are deduced unless something is wrong.
test "a nameless vote holds back deduction exactly when nobody could have cast it" (
  others: [Choice; 2],
  told: Choice,
) {
  truth: List<Choice> = [:yes, :yes, :yes, others[0], others[1]]
  var business = "It passed {truth.count(one => one == :yes)}-{truth.count(one => one == :no)}."
  for side in [Choice.no, Choice.abstain, Choice.no_vote] {
    members = those(truth.map(one => one == side))
    if not members.is_empty() {
      business.add(" {write_names(members, true)} {verb_for(side)}.")
    }
  }

  voter = each("The Speaker", "She", "A councilor", "All members")
  (ballots, flags) = answers_on_fares("{business} {voter} {verb_for(told)}.")
  expect (ballots.starts_with("yyy"), flags.is_empty()) == (truth.has(told), truth.has(told))
}

// An abstention counts even if the minutes don't say whose it was.

test "an abstention with no name holds back a unanimous vote" {
  business = each(
    "It passed unanimously, with an abstention.",
    "It passed unanimously, with the opposition abstaining.",
  )
  expect answers_on_fares(business) == ("?????", [(:unclear_voters, 3)])
}

test "whoever is said to have stood aside, not everyone gets a Yes" {
  deed = each("abstained", "did not vote", "voted against")
  business = each(
    "It passed unanimously, though {each(crowds)} {deed}.",
    "It passed unanimously. Then {each(groups)} and Wu {deed}.",
  )
  (ballots, _) = answers_on_fares(business)

  // A party on the roster isn't unnamed, so only the others get one.
  if deed == "abstained" and business.contains("Harbor Alliance") {
    expect ballots == if business.contains("Wu") { "AAyyA" } else { "AAyyy" }
  } else if deed == "abstained" and business.contains("Hill Towns") {
    expect ballots == "yyyAA"
  } else {
    expect (business, ballots.has('y')) == (business, false)
  }
}

test "words that deny an abstention, or that aren't about members, hold back nothing" {
  sequel = each(
    ", without abstentions.",
    ", without any abstention.",
    ", with no recorded abstentions.",
    ". The Speaker did not abstain.",
    ". There was a call for abstentions.",
    ".\nAbstaining:",
    ". Two reporters left.",
  )
  expect answers_on_fares("Motion 1 passed unanimously{sequel}").0 == "yyyyy"
}

// That's no abstention, but it's underlined, since it doesn't say what Wu did.
expect answers_on_fares("It passed unanimously. Wu did not abstain.")
  == ("yyyy?", [(:unconfirmed(4), 4)])

// A member who says that they will stand aside gets no vote against their word.

test "a member who says that they will stand aside isn't given a Yes" {
  promise = each(
    "would recuse himself",
    "would not vote",
    "will not be voting",
    "would not take part in the vote",
  )
  business = """
    Councilor Wu said that he {promise}. The motion passed {each("unanimously", "5-0")}.
    Motion 2: Parks
    {unanimous}
    """
  expect answers_on_fares(business) == ("????? yyyyy", [(:no_room_for(:no_vote), 3)])
}

test "a vote that bears them out isn't flagged" {
  business = """
    Councilor Wu said that he would not vote.
    The motion passed unanimously, with Councilor Wu not voting.
    """
  expect answers_on_fares(business) == ("yyyyX", [])
}

test "“would not vote for it” is only an opinion" {
  business = """
    Councilor Wu said that he would not vote for it.
    The motion passed 4-1, with Councilor Wu opposed.
    """
  expect answers_on_fares(business) == ("yyyyN", [])
}

const promises: List<Text> = [
  "would recuse himself",
  "will recuse herself from the vote",
  "would have to recuse himself",
  "would be recusing himself",
  "would not vote",
  "won't vote on it",
  "wouldn’t be voting",
  "would therefore not vote",
  "would stay and not vote",
  "will not take part in the vote",
  "would not be taking part in the debate or the vote",
  "would not participate in the vote",
  "would not vote for personal reasons",
  "would not vote for or against it",
  "would not vote to avoid a conflict",
]

// In each of these Wu makes the promise, which stands for `@`.
const tellings: List<Text> = [
  "Councilor Wu said that he @.",
  "Wu explained that she had an interest and @.",
  "Wu said that because he was not impartial he @.",
  "The Speaker noted that Councilor Wu @.",
  "Lin said that Chen was wrong and that Wu @.",
  "Wu said, “The Mayor is my cousin, so I @.”",
  "“I @,” Wu said.",
  "Wu said that he had an interest; he @.",
  "Lin moved that fares be cut, though Wu @.",
]

test "however it's put, a promise to stand aside records nothing and is never overruled" {
  promise = each(tellings).replace("@", each(promises))
  (tally, ballots) = each(
    ("unanimously", "?????"),
    ("4-1, with Tsai opposed", "???N?"),
    ("4-0, with Tsai not voting", "???X?"),
    ("unanimously, with Wu not voting", "yyyyX"),
  )
  business = "{promise} The motion passed {tally}.\nMotion 2: Parks\n{unanimous}"
  flags: List<(Severity, Int)> = if ballots.has('?') { [(:unclear, 3)] } else { [] }
  expect (business, graded_on_fares(business)) == (business, ("{ballots} yyyyy", flags))
}

test "the speech may go on in a sentence of its own" {
  business = "Wu said that he had an interest. He {each(promises)}. {unanimous}"
  expect (business, graded_on_fares(business)) == (business, ("?????", [(:unclear, 4)]))
}

test "wherever it's made, a promise lasts until its motion is decided" {
  promise = "Wu said that he {each("would abstain", "would recuse himself", "will not vote")}"
  amendment = "Lin moved an amendment. The amendment passed unanimously."
  (business, ballots) = each(
    ("{promise}. {amendment} {unanimous}", "????? ?????"),
    ("{amendment} {promise}. {unanimous}", "????? ?????"),
    ("{unanimous} {promise} on Motion 2.\nMotion 2: Parks\n{unanimous}", "????? ?????"),
    ("It passed unanimously, with Wu not voting. Wu explained that he would not vote.", "yyyyX"),
  )
  found = graded_on_fares("{business}\nMotion 3: Roads\n{unanimous}").0
  expect (business, found) == (business, "{ballots} yyyyy")
}

test "a promise on all items is tried against every vote" {
  promise = each("recuse himself from", "not vote on", "not take part in the vote on")
  business = "Wu said he would {promise} all items. {unanimous}\nMotion 2: Parks\n{unanimous}"
  expect (business, graded_on_fares(business)) == (business, ("????? ?????", [(:unclear, 3)]))
}

test "an opinion, a denial or talk of others holds back nothing" {
  words = each(
    "he @ not vote for it",
    "he @ not vote for a fare increase",
    "he @ not vote for it for two reasons",
    "he @ not be voting in favor",
    "he @ not vote against the budget",
    "he @ not vote to raise fares",
    "he @ vote against it",
    "he @ not recuse himself",
    "he @ never recuse himself",
    "he @ not take part in the debate",
    "nobody @ recuse himself",
    "the Mayor @ recuse himself",
    "the council @ not vote twice",
    "he @ listen to those who do not vote",
  )
  business = "Wu said that {words.replace("@", each("would", "will"))}. {unanimous}"
  expect (business, answers_on_fares(business)) == (business, ("yyyyy", []))
}
