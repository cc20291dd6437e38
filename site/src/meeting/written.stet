// Says what a vote's record means, for the claims about it. None of this is run. It's written
// apart from the code that it judges, so that one slip can't change both.
import ../counting/evidence { Choice, Seat, Tally }
import ../reading/pieces { Score }
import ./flags { Flag, Problem }
import ./record { Figure, LosingOrder, Naming, Record }
import ./room { Place }
import ./timeline { Stamp }

// "Failed seven to four" can't be read until the volunteer says how, nor a score with no result.
pub spec fn is_readable(score: Score, record: Record, order: LosingOrder) -> Bool {
  record.outcome is not none and not (may_be_turned(score, record) and order == :unsettled)
}

spec fn may_be_turned(score: Score, record: Record) -> Bool {
  record.outcome != :passed and score.first > score.second
}

// The number that one figure gives to one side.
pub spec fn number_for(choice: Choice, figure: Figure, record: Record, order: LosingOrder) -> u16? {
  match figure {
    :counted(side, count) => if side == choice { count } else { none }
    :unanimous => match (record.outcome, choice) {
      (some(:passed), :no) | (some(:failed), :yes) => 0
      else => none
    }
    :score(score) => {
      if not is_readable(score, record, order) { return none }
      is_turned = may_be_turned(score, record) and order == :larger_is_against
      match choice {
        :yes => if is_turned { score.second } else { score.first }
        :no => if is_turned { score.first } else { score.second }
        :abstain => score.third
        :no_vote => none
      }
    }
  }
}

pub spec fn first_number_for(
  choice: Choice,
  figures: [(Figure, Int)],
  record: Record,
  order: LosingOrder,
) -> u16? {
  claim if result is some(number) {
    any entry in figures { number_for(choice, entry.0, record, order) == number }
  }

  claim if result is none {
    every entry in figures { number_for(choice, entry.0, record, order) is none }
  }

  (figure, _) = figures.last() else return none
  first_number_for(choice, figures[..figures.size - 1], record, order)
    else number_for(choice, figure, record, order)
}

// The side that everyone took, if the minutes say "unanimously" and any other figure only says
// that nobody did something else.
pub spec fn unanimous_side(record: Record) -> Choice? {
  side: Choice = match record.outcome {
    some(:passed) => :yes
    some(:failed) => :no
    else => return none
  }

  is_all_there_is = (any entry in record.figures { entry.0 == :unanimous })
    and every entry in record.figures { adds_nothing(entry.0, side) }
  if is_all_there_is and not record.is_by_consent { side } else { none }
}

spec fn adds_nothing(figure: Figure, side: Choice) -> Bool {
  figure == :unanimous or (figure is :counted(choice, 0) and choice != side)
}

// Each side has the first number that's written for it, or else none. No name comes into it.
pub spec fn is_as_written(tally: Tally, record: Record, order: LosingOrder) -> Bool {
  tally.unanimous_choice() == unanimous_side(record)
    and tally.count(:yes) == first_number_for(:yes, record.figures, record, order)
    and tally.count(:no) == first_number_for(:no, record.figures, record, order)
    and tally.count(:abstain) == first_number_for(:abstain, record.figures, record, order)
}

// Each number of a figure is in the tally, or else the figure's sentence is flagged.
pub spec fn is_kept_or_flagged(
  entry: (Figure, Int),
  tally: Tally,
  flags: [Flag],
  record: Record,
  order: LosingOrder,
) -> Bool {
  (figure, sentence) = entry
  if figure is :score(score) and not is_readable(score, record, order) {
    return flags.has(Flag { problem: :unclear_order(score), sentence })
  }

  flags.has(Flag { problem: :two_tallies, sentence }) or every choice: Choice {
    if choice != :no_vote and number_for(choice, figure, record, order) is some(number) {
      tally.count(choice) == number
    }
  }
}

// Every problem stops deduction unless it's listed here, whatever the table of severities says.
pub spec fn is_in_doubt(flags: [Flag]) -> Bool {
  any flag in flags {
    flag.problem is not :partial_list(_, _, _)
      | :unconfirmed(_)
      | :only_by_party(_)
      | :passed_over(_, _)
      | :no_motion
      | :no_result
      | :lifted(_)
      | :removed_vote
  }
}

pub spec fn is_contradiction(problem: Problem) -> Bool {
  problem is :conflict(_)
    | :short_list(_, _, _)
    | :two_tallies
    | :passed_without_majority
    | :headcount(_, _, _)
}

pub spec fn is_named(member: Int, namings: [Naming]) -> Bool {
  any naming in namings { naming.member == member }
}

pub spec fn is_named_in_person(member: Int, namings: [Naming]) -> Bool {
  any naming in namings { naming.member == member and naming.party is none }
}

// Nobody has their party's vote who has one by name, is absent, or chairs without a vote.
pub spec fn parties_give_way(namings: [Naming], places: [Place]) -> Bool {
  every naming in namings {
    naming.party is none
      or (not is_named_in_person(naming.member, namings)
        and places.get(naming.member)?.whereabouts is not some(:outside | :chairing))
  }
}

// Nor does anyone who has a reason of their own to be thought away.
pub spec fn parties_pass_over(record: Record) -> Bool {
  every naming in record.namings {
    naming.party is none or not record.maybe_away.has(naming.member)
  }
}

// The minutes give a member a vote by naming them or their party, or else by saying that they chair
// without one.
pub spec fn is_given(member: Int, choice: Choice, place: Place, namings: [Naming]) -> Bool {
  if is_named(member, namings) {
    any naming in namings { naming.member == member and naming.choice == choice }
  } else {
    place.whereabouts == :chairing and choice == :no_vote
  }
}

// A seat has all that the room and the names say of its member, and nothing more.
pub spec fn is_seat_of(seat: Seat, member: Int, place: Place, namings: [Naming]) -> Bool {
  (seat.presence == :absent) == (place.whereabouts == :outside)
    and (seat.presence == :present) == (place.whereabouts is :inside | :chairing)
    and match seat.mention {
      :unnamed => every choice: Choice { not is_given(member, choice, place, namings) }
      :named(only) => every choice: Choice {
        is_given(member, choice, place, namings) == (choice == only)
      }
      :named_twice => every choice: Choice {
        any naming in namings { naming.member == member and naming.choice != choice }
      }
    }
}

pub spec fn has_full_list(record: Record, choice: Choice) -> Bool {
  any naming in record.namings { naming.choice == choice and naming.is_in_full_list }
}

// The minutes may set a member apart in this vote, without saying so by name.
pub spec fn may_have_stood_apart(record: Record) -> Bool {
  not record.earlier_recusals.is_empty() or any hint in record.hints { hint.bars_unanimity }
}

// "Unanimously" would have given this member a vote, were they still known to be in the room.
pub spec fn has_lost_a_vote(member: Int, place: Place, record: Record, tally: Tally) -> Bool {
  side = tally.unanimous_choice() else return false
  place.whereabouts == :unconfirmed
    and not is_named(member, record.namings)
    and not has_full_list(record, side)
}

// If anyone's whereabouts were in question at the vote, the record has a doubt to show for it.
pub spec fn has_room_doubts(record: Record) -> Bool {
  taken = record.taken else return true
  not taken.room.is_in_question() or is_in_doubt(record.doubts)
}

// Of the vote on a question and some arrival or departure at the same meeting, the one that's
// written first has the later time.
pub spec fn is_out_of_order(stamps: [Stamp], question: Int) -> Bool {
  any at, vote in stamps {
    vote.question == question and any other, door in stamps {
      door.question is none
        and door.sitting == vote.sitting
        and ((other < at and door.minute > vote.minute)
          or (other > at and door.minute < vote.minute))
    }
  }
}
