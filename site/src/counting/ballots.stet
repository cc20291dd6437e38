// Compares the names with the tally, and decides what can be said of each member's vote.
import ./evidence { Choice, Seat, Tally, count_named, count_open, count_unnamed, counted_choices }

pub type Ballot = recorded(Choice) | deduced(Choice) | absent | unknown

pub fn Ballot.choice(self) -> Choice? {
  match self {
    :recorded(choice) | :deduced(choice) => choice
    :absent | :unknown => none
  }
}

// A member is known by their place in the roster.
pub type Conflict =
  | named_while_absent(member: Int)
  | named_twice(member: Int)
  | too_many_named(choice: Choice, named: Int, counted: Int)
  | too_few_members(votes: Int, members: Int)

fn seat_conflict(member: Int, seat: Seat) -> Conflict? {
  match seat.mention {
    :named_twice => :named_twice(member)
    :named(choice) if seat.presence == :absent and choice != :no_vote => :named_while_absent(member)
    else => none
  }
}

pub spec fn is_consistent(seat: Seat) -> Bool {
  if seat.presence == :absent {
    seat.mention is :unnamed | :named(:no_vote)
  } else {
    seat.mention != :named_twice
  }
}

fn seat_conflicts(seats: [Seat]) -> List<Conflict> {
  claim result.is_empty() == every seat in seats { is_consistent(seat) }

  var found = List<Conflict>()
  for member, seat in seats {
    if seat_conflict(member, seat) is some(conflict) { found.push(conflict) }
  }

  found
}

fn excess_names(seats: [Seat], tally: Tally, choice: Choice) -> Conflict? {
  counted = try tally.count(choice)
  named = count_named(seats, choice)
  if named > counted { :too_many_named(choice, named, counted) } else { none }
}

fn count_all_unnamed(seats: [Seat], tally: Tally) -> Int {
  count_unnamed(seats, tally, :yes)
    + count_unnamed(seats, tally, :no)
    + count_unnamed(seats, tally, :abstain)
}

pub fn find_conflicts(seats: [Seat], tally: Tally) -> List<Conflict> {
  var found = seat_conflicts(seats)
  if excess_names(seats, tally, :yes) is some(conflict) { found.push(conflict) }
  if excess_names(seats, tally, :no) is some(conflict) { found.push(conflict) }
  if excess_names(seats, tally, :abstain) is some(conflict) { found.push(conflict) }

  (votes, members) = (count_all_unnamed(seats, tally), count_open(seats))
  if votes > members { found.push(:too_few_members(votes, members)) }
  found
}

// A count can't tell one open seat from another, so it settles either all of them or none.
fn forced_by_count(seats: [Seat], tally: Tally) -> Choice? {
  open = count_open(seats)
  if count_unnamed(seats, tally, :yes) == open { return :yes }
  if count_unnamed(seats, tally, :no) == open { return :no }
  if count_unnamed(seats, tally, :abstain) == open { return :abstain }

  is_complete = counted_choices.all(choice => tally.count(choice) is not none)
  if is_complete and count_all_unnamed(seats, tally) == 0 { :no_vote } else { none }
}

fn ballot_for(seat: Seat, tally: Tally, forced: Choice?, may_deduce: Bool) -> Ballot {
  if seat.presence == :absent {
    return if seat.mention is :unnamed | :named(:no_vote) { :absent } else { :unknown }
  }

  if seat.mention is :named(choice) { return :recorded(choice) }
  if not may_deduce or not seat.is_open() { return :unknown }
  if tally.unanimous_choice() is some(choice) {
    return if seat.presence == :present { :deduced(choice) } else { :unknown }
  }

  :deduced(forced else return :unknown)
}

// Only `reckon` can make one of these, and nothing can change it afterward.
pub type Reckoning {
  pub readonly seats: List<Seat>,
  pub readonly tally: Tally,
  pub readonly ballots: List<Ballot>,
  pub readonly conflicts: List<Conflict>,
}
  claim @ballots.size == @seats.size
  // Nobody is credited with a vote while recorded as absent.
  claim every i, seat in @seats {
    if seat.presence == :absent { @ballots[i] is :absent | :unknown }
  }

// Whether the names agree with each other, and leave one side of the tally some votes over.
pub spec fn has_votes_to_give(seats: [Seat], tally: Tally, choice: Choice) -> Bool {
  opaque

  is_owed = tally.unanimous_choice() == choice
    and any seat in seats { seat.presence == :present and seat.is_open() }
  (every seat in seats { seat.mention != :named_twice })
    and (is_owed or count_unnamed(seats, tally, choice) > 0)
}

// `is_in_doubt` says that the evidence may have been misread, so that nothing can be built on it.
pub fn reckon(seats: [Seat], tally: Tally, is_in_doubt: Bool = false) -> Reckoning {
  // Neither the tally nor the names are ever adjusted.
  claim result.tally == tally and result.seats == seats

  // A vote is called recorded exactly when the minutes give it to someone who isn't absent.
  claim every i, seat in seats {
    every choice: Choice {
      (result.ballots[i] == :recorded(choice))
        == (seat.mention == :named(choice) and seat.presence != :absent)
    }
  }

  claim if is_in_doubt or not result.conflicts.is_empty() {
    every ballot in result.ballots { ballot is not :deduced(_) }
  }

  claim every choice in counted_choices {
    if result.ballots.has(:deduced(choice)) { has_votes_to_give(seats, tally, choice) }
  }

  conflicts = find_conflicts(seats, tally)
  may_deduce = conflicts.is_empty() and not is_in_doubt
  forced = forced_by_count(seats, tally)
  ballots = seats.map(seat => ballot_for(seat, tally, forced, may_deduce))
  Reckoning { seats, tally, ballots, conflicts }
}
