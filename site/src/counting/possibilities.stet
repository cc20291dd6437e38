// Proves the rules of deduction against a definition that does none of the code's arithmetic.
// A possibility is a list with a choice for each member, which agrees with all that the minutes
// say.
import ./ballots { is_consistent, reckon }
import ./evidence { Choice, Seat, Tally, count_named, count_open, count_unnamed }

spec fn fits_seat(seat: Seat, choice: Choice) -> Bool {
  (seat.presence != :absent or choice == :no_vote)
    and (seat.mention == :unnamed or seat.mention == :named(choice))
}

spec fn fits_seats(seats: [Seat], choices: [Choice]) -> Bool {
  choices.size == seats.size and every i in 0..seats.size { fits_seat(seats[i], choices[i]) }
}

spec fn total(choices: [Choice], choice: Choice) -> Int { choices.count(other => other == choice) }

pub spec fn fits_count(tally: Tally, choices: [Choice], choice: Choice) -> Bool {
  counted = tally.count(choice) else return true
  total(choices, choice) == counted
}

spec fn fits_unanimity(seats: [Seat], tally: Tally, choices: [Choice]) -> Bool {
  choice = tally.unanimous_choice() else return true
  every i, seat in seats {
    if seat.presence == :present and seat.mention == :unnamed { choices.get(i) == choice }
  }
}

spec fn is_possible(seats: [Seat], tally: Tally, choices: [Choice]) -> Bool {
  fits_seats(seats, choices)
    and fits_unanimity(seats, tally, choices)
    and fits_count(tally, choices, :yes)
    and fits_count(tally, choices, :no)
    and fits_count(tally, choices, :abstain)
}

// A deduced vote is the same in every possibility.
pub proof fn deduction_is_certain(
  seats: [Seat],
  tally: Tally,
  is_in_doubt: Bool,
  choices: [Choice],
  member: Int,
) {
  require is_possible(seats, tally, choices) and 0 <= member < seats.size
  claim if reckon(seats, tally, is_in_doubt).ballots[member] is :deduced(choice) {
    choices[member] == choice
  }

  open_seats_cast_the_rest(seats, choices, member)
}

// If there's no possibility, the vote is flagged. So a deduction never rests on a contradiction.
pub proof fn contradictions_are_flagged(seats: [Seat], tally: Tally, is_in_doubt: Bool) {
  require reckon(seats, tally, is_in_doubt).conflicts.is_empty()
  claim is_possible(seats, tally, example(seats, tally))

  filling_fits(
    seats,
    count_unnamed(seats, tally, :yes),
    count_unnamed(seats, tally, :no),
    count_unnamed(seats, tally, :abstain),
    tally.unanimous_choice() else :no_vote,
  )
}

// If there is a possibility, no contradiction is reported.
pub proof fn conflicts_are_real(seats: [Seat], tally: Tally, is_in_doubt: Bool, choices: [Choice]) {
  require is_possible(seats, tally, choices)
  claim reckon(seats, tally, is_in_doubt).conflicts.is_empty()

  open_seats_cast_the_rest(seats, choices, 0)
}

spec fn surplus(seats: [Seat], choices: [Choice], choice: Choice) -> Int {
  total(choices, choice) - count_named(seats, choice)
}

// Each vote beyond the named ones takes up an open seat, such as `member`'s.
proof fn open_seats_cast_the_rest(seats: [Seat], choices: [Choice], member: Int) {
  require fits_seats(seats, choices)

  spec yes = surplus(seats, choices, :yes)
  spec no = surplus(seats, choices, :no)
  spec abstain = surplus(seats, choices, :abstain)
  claim yes >= 0 and no >= 0 and abstain >= 0 and yes + no + abstain <= count_open(seats)
  claim if 0 <= member < seats.size and seats[member].is_open() {
    match choices[member] {
      :yes => yes > 0
      :no => no > 0
      :abstain => abstain > 0
      :no_vote => yes + no + abstain < count_open(seats)
    }
  }

  if seats.size > 0 {
    open_seats_cast_the_rest(seats[1..], choices[1..], member - 1)
  }
}

pub spec fn example(seats: [Seat], tally: Tally) -> [Choice] {
  filled(
    seats,
    count_unnamed(seats, tally, :yes),
    count_unnamed(seats, tally, :no),
    count_unnamed(seats, tally, :abstain),
    tally.unanimous_choice() else :no_vote,
  )
}

// Hands out these votes to the open seats in order, and gives `rest` to any that are left.
spec fn filled(seats: [Seat], yes: Int, no: Int, abstain: Int, rest: Choice) -> [Choice] {
  seat = seats.first() else return []
  if seat.mention is :named(choice) { return [choice] + filled(seats[1..], yes, no, abstain, rest) }
  if not seat.is_open() {
    return [Choice.no_vote] + filled(seats[1..], yes, no, abstain, rest)
  }

  if yes > 0 {
    return [Choice.yes] + filled(seats[1..], yes - 1, no, abstain, rest)
  }

  if no > 0 {
    return [Choice.no] + filled(seats[1..], yes, no - 1, abstain, rest)
  }

  if abstain > 0 {
    return [Choice.abstain] + filled(seats[1..], yes, no, abstain - 1, rest)
  }

  [rest] + filled(seats[1..], yes, no, abstain, rest)
}

proof fn filling_fits(seats: [Seat], yes: Int, no: Int, abstain: Int, rest: Choice) {
  require yes >= 0 and no >= 0 and abstain >= 0 and yes + no + abstain <= count_open(seats)
  require every seat in seats {
    any choice: Choice { fits_seat(seat, choice) }
  }

  spec choices = filled(seats, yes, no, abstain, rest)
  claim fits_seats(seats, choices)
  claim rest == :yes or surplus(seats, choices, :yes) == yes
  claim rest == :no or surplus(seats, choices, :no) == no
  claim rest == :abstain or surplus(seats, choices, :abstain) == abstain
  claim if yes + no + abstain == 0 {
    every i, seat in seats {
      if seat.is_open() { choices[i] == rest }
    }
  }

  if seats.first() is some(seat) {
    if not seat.is_open() {
      filling_fits(seats[1..], yes, no, abstain, rest)
    } else if yes > 0 {
      filling_fits(seats[1..], yes - 1, no, abstain, rest)
    } else if no > 0 {
      filling_fits(seats[1..], yes, no - 1, abstain, rest)
    } else {
      filling_fits(seats[1..], yes, no, max(abstain - 1, 0), rest)
    }
  }
}
