// A vote that has no name to it still has to be somebody's.
import ../counting/evidence { Choice }
import ../testing/five { answers_on_fares }
import ../testing/wordings { those, write_names }

test "nobody gets a Yes from a tally that has no room for the Speaker's No" {
  expect answers_on_fares("It passed 5-0. The Speaker voted against.")
    == ("?????", [(:no_room_for(:no), 4)])
}

test "nor from one that has no room for a member who didn't vote" {
  business = each(
    "It passed 5-0, with one member not voting.",
    "The Speaker presided without a vote. It passed 5-0.",
  )
  expect answers_on_fares(business) == ("?????", [(:no_room_for(:no_vote), 3)])
}

expect answers_on_fares("It passed 5-0. None of the members opposed.") == ("yyyyy", [])
expect answers_on_fares("Wu left. It passed 4-0, with one member not voting.") == ("yyyy-", [])

expect answers_on_fares("Wu left. The Speaker presided without a vote. It passed 4-0.")
  == ("????-", [(:no_room_for(:no_vote), 4)])

table verb_for(choice: Choice) -> Text {
  :yes     => "voted in favor"
  :no      => "voted against"
  :abstain => "abstained"
  :no_vote => "did not vote"
}

// All but the Ayes are named, so the Ayes are deduced unless something is wrong.
test "a nameless vote holds back deduction exactly when nobody could have cast it" (
  others: [Choice; 2],
  told: Choice,
) {
  truth: List<Choice> = [:yes, :yes, :yes, others[0], others[1]]
  var business = "It passed {truth.count(one => one == :yes)}-{truth.count(one => one == :no)}."
  for side in [Choice.no, Choice.abstain, Choice.no_vote] {
    members = those(truth.map(one => one == side))
    if not members.is_empty() {
      business.add(" {write_names(members, true)} {verb_for(side)}.")
    }
  }

  voter = each("The Speaker", "She", "A councilor", "All members")
  (ballots, flags) = answers_on_fares("{business} {voter} {verb_for(told)}.")
  expect (ballots.starts_with("yyy"), flags.is_empty()) == (truth.has(told), truth.has(told))
}
