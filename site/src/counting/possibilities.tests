// The proofs show that nothing is deduced wrongly. This shows that nothing is missed, by trying
// every way that a small council could have voted.
import ./evidence { Counts, counted_choices }

type Few = u16 where it <= 3
type SmallCouncil = List<Seat> where it.size <= 5

fn could_choose(seat: Seat, tally: Tally) -> List<Choice> {
  allowed: List<Choice> = match (seat.mention, seat.presence, tally) {
    (:named_twice, _, _) => []
    (:named(choice), _, _) => [choice]
    (:unnamed, :present, :all_in_favor | :none_abstaining(true)) => [:yes]
    (:unnamed, :present, :all_against | :none_abstaining(false)) => [:no]
    else => [:yes, :no, :abstain, :no_vote]
  }

  allowed.filter(choice => seat.presence != :absent or choice == :no_vote)
}

fn all_possibilities(seats: [Seat], tally: Tally) -> List<List<Choice>> {
  var found: List<List<Choice>> = [[]]
  for seat in seats {
    found = found.flat_map(start => could_choose(seat, tally).map(choice => start + [choice]))
  }

  for choice in counted_choices {
    counted = tally.count(choice) else continue
    found.retain(choices => choices.count(other => other == choice) == counted)
  }

  found
}

fn compare_with_search(seats: [Seat], tally: Tally) {
  reckoning = reckon(seats, tally)
  possibilities = all_possibilities(seats, tally)
  expect reckoning.conflicts.is_empty() != possibilities.is_empty()
  for member, seat in seats {
    if not seat.is_open() { continue }
    choices = Choice.all.filter(choice => possibilities.any(one => one[member] == choice))
    if choices is [only] {
      expect reckoning.ballots[member] == :deduced(only)
    } else {
      expect reckoning.ballots[member] == :unknown
    }
  }
}

test "a count settles a vote exactly when one possibility is left" (
  seats: SmallCouncil,
  yes: Few?,
  no: Few?,
  abstain: Few?,
) {
  compare_with_search(seats, :counted(Counts { yes, no, abstain }))
}

test "a count with several unnamed members settles a vote exactly when one possibility is left" (
  open: Few,
  other: Seat,
  yes: Few?,
  no: Few?,
  abstain: Few?,
) {
  seats = List.filled(open, Seat { presence: :present }) + [other]
  compare_with_search(seats, :counted(Counts { yes, no, abstain }))
}

test "“unanimously” settles a vote exactly when one possibility is left" (
  seats: SmallCouncil,
  has_passed: Bool,
) {
  compare_with_search(seats, if has_passed { :all_in_favor } else { :all_against })
  compare_with_search(seats, :none_abstaining(has_passed))
}
