import ../testing/small_council { small_lexicon }
import ./marking { mark_pieces }
import ./pieces { Score }
import ./subjects { Subject }

fn facts(text: Str) -> List<VoteFact> {
  findings = read_voting(Clause { pieces: mark_pieces(text, small_lexicon()) })
  findings
    .sorted_by(finding => finding.at)
    .filter_map(finding => if finding.statement is :vote(fact) { fact } else { none })
}

const passed = VoteFact.outcome(:passed)
const nine_to_two = VoteFact.score(Score { first: 9, second: 2 })
const lin_and_wu = Subject { people: [:member(0), :member(1)], footing: :clear }

expect facts("It passed nine to two, with Lin and Wu opposed.")
  == [passed, nine_to_two, :named(:no, lin_and_wu)]

expect facts("The motion to open from 9 to 5 for 2-3 years passed (9-2).") == [passed, nine_to_two]
expect facts("By a vote of 9 to 2, the budget was adopted.") == [nine_to_two, passed]
expect facts("Resolution: adopted without objection.") == [passed, :consent]
expect facts("The motion passed almost unanimously.") == [passed]
expect facts("The amendment was not adopted.") == [:outcome(:failed)]
expect facts("Wu withdrew his amendment.") == [:outcome(:withdrawn)]

expect facts("Noes (2): Lin, Wu.")
  == [:counted(:no, 2), :named(:no, Subject { ..lin_and_wu, footing: :labeled })]

test "a count goes with the right side" {
  text = each(
    "nine votes in favor, two against and no abstentions",
    "Ayes 9 Noes 2 Abstentions 0",
    "9 ayes 2 noes 0 abstentions",
    "For: 9, against: 2, abstaining: none",
    "Nine members voted for the motion, two were opposed and nobody abstained.",
  )
  expect facts(text) == [:counted(:yes, 9), :counted(:no, 2), :counted(:abstain, 0)]
}

test "debate is not a vote" {
  text = each(
    "Lin spoke against the motion.",
    "Lin opposed the higher fee.",
    "The motion restores the routes lost last year.",
    "If the motion is adopted, fares will rise.",
    "A complaint against Councilor Wu was heard.",
    "The motion should be approved.",
  )
  expect facts(text) == []
}
