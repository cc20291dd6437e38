import ../counting/evidence { Counts }
import ../reading/pieces { Score }
import ../reading/statements { Outcome }
import ./record { Figure }

// Sentence 1 has three members present, sentence 2 a fourth absent, and sentence 3 the result.
fn settled(
  outcome: Outcome,
  figures: [Figure],
  namings: List<Naming> = [],
  order: LosingOrder = :unsettled,
) -> Vote {
  var room = Room(4)
  for member in 0..3 { room.apply(:present, member, 1) }
  room.apply(:absent, 3, 2)
  record = Record {
    question: 0,
    outcome,
    figures: figures.map(figure => (figure, 3)),
    namings,
    sentences: [3, 4],
  }

  settle(1, record, Taken { sentence: 3, room }, order)
}

fn problems(vote: Vote) -> List<Problem> { vote.flags.map(flag => flag.problem) }

const two_to_one = Score { first: 2, second: 1 }
const first_opposed = Naming(0, :no, 4)

test "each ballot cites what it rests on" {
  vote = settled(:passed, [:score(two_to_one)], [first_opposed])
  expect vote.reckoning.ballots == [:recorded(:no), :deduced(:yes), :deduced(:yes), :absent]
  expect [0, 1, 3].map(member => vote.citations(member)) == [[4], [3, 1, 2, 4], [2]]
}

test "“failed two to one” is not guessed at" {
  expect problems(settled(:failed, [:score(two_to_one)])) == [:unclear_order(two_to_one)]
  (order, yes) = each((LosingOrder.larger_is_against, 1), (LosingOrder.first_is_in_favor, 2))
  expect settled(:failed, [:score(two_to_one)], order: order).reckoning.tally.count(:yes)
    == u16(yes)
}

test "a second tally is flagged, and the first is kept" {
  vote = settled(
    :passed,
    [:score(two_to_one), each(Figure.unanimous, Figure.counted(:yes, 3))],
    [first_opposed],
  )
  expect problems(vote) == [:two_tallies]
  expect vote.reckoning.tally == :counted(Counts { yes: 2, no: 1 })
  expect vote.ballot(1) == :unknown
}

test "a tally isn't turned round to fit the result" {
  vote = settled(:passed, [:score(Score { first: 1, second: 2 })])
  expect problems(vote) == [:passed_without_majority] and vote.reckoning.tally.count(:yes) == 1
}

test "a short roll is a contradiction, and a partial mention is a note" {
  in_favor = Naming(0, :yes, 4)
  expect problems(settled(:passed, [:score(two_to_one)], [in_favor])) == [:partial_list(:yes, 1, 2)]
  roll = Naming(0, :yes, 4, is_in_full_list: true)
  expect problems(settled(:passed, [:score(two_to_one)], [roll])) == [:short_list(:yes, 1, 2)]
}
