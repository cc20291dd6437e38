// Settles a vote from its record: each member's ballot, what it cites, and what's wrong with it.
import ../counting/ballots { Ballot, Conflict, Reckoning, has_votes_to_give, reckon }
import ../counting/evidence { Choice, Mention, Seat, Tally, count_named, counted_choices }
import ./flags { Flag, Problem }
import ./record { Hint, LosingOrder, Naming, Record, Taken }
import ./room { Room }
import ./written {
  has_full_list, has_lost_a_vote, is_as_written, is_contradiction, is_in_doubt, is_kept_or_flagged,
  is_seat_of, may_have_stood_apart,
}

// Votes are numbered from 1, in the order in which they were taken. `sentence` has the tally.
pub type Vote {
  pub readonly number: Int,
  pub readonly sentence: Int,
  pub readonly record: Record,
  pub readonly room: Room,
  pub readonly reckoning: Reckoning,
  pub readonly flags: List<Flag>,
}
  claim @reckoning.ballots.size == @room.places.size
  // Whoever was out of the room is credited with no vote, recorded or deduced.
  claim every member, place in @room.places {
    if place.whereabouts == :outside { @reckoning.ballots[member] is :absent | :unknown }
  }
  claim every member, place in @room.places {
    is_seat_of(@reckoning.seats[member], member, place, @record.namings)
  }
  // Every conflict and every doubt is flagged.
  claim every conflict in @reckoning.conflicts {
    any flag in @flags { flag.problem == :conflict(conflict) }
  }
  claim every doubt in @record.doubts { @flags.has(doubt) }
  // A contradiction or something unclear stops all deduction.
  claim if is_in_doubt(@flags) {
    every ballot in @reckoning.ballots { ballot is not :deduced(_) }
  }
  // Nothing else does.
  claim reckon(@reckoning.seats, @reckoning.tally, is_in_doubt(@flags)) returns _
  claim reckon(@reckoning.seats, @reckoning.tally, is_in_doubt(@flags)) == @reckoning
  // A list such as "Noes:" is complete, so no deduction adds a member to its side.
  claim every choice in counted_choices {
    if has_full_list(@record, choice) { not @reckoning.ballots.has(:deduced(choice)) }
  }
  // "Unanimously" gives nobody a vote while someone unnamed may have stood apart.
  claim if @reckoning.tally.unanimous_choice() is not none and may_have_stood_apart(@record) {
    is_in_doubt(@flags)
  }
  // Where a doubt about one member is all that costs them a vote, a note cites its sentence.
  claim is_in_doubt(@flags) or every member, place in @room.places {
    if has_lost_a_vote(member, place, @record, @reckoning.tally)
        and place.sentence is some(sentence) {
      @flags.has(Flag { problem: :unconfirmed(member), sentence })
    }
  }
  claim every hint in @record.hints { is_in_doubt(@flags) or has_room_for(hint, @reckoning) }

pub fn settle(number: Int, take record: Record, taken: Taken, order: LosingOrder) -> Vote {
  claim result.number == number and result.record == old record and result.room == taken.room
  claim result.sentence
    == if result.record.figures.is_empty() { taken.sentence } else { result.record.figures[0].1 }
  claim if is_in_doubt(result.record.doubts) { is_in_doubt(result.flags) }
  claim is_as_written(result.reckoning.tally, result.record, order)
  claim every entry in result.record.figures {
    is_kept_or_flagged(entry, result.reckoning.tally, result.flags, result.record, order)
  }

  sentence = record.figures.first()?.1 else taken.sentence
  seats =
    List.filled_by(taken.room.places.size, member => seat_of(member, taken.room, record.namings))
  var flags = copy record.doubts
  tally = record.tally(order, edit flags)
  flags += check_lists(record, seats, tally) + check_result(record, tally, sentence)
  if flags.all(flag => flag.problem.severity == :note) {
    flags += check_hints(record.hints, reckon(seats, tally))
  }

  reckoning = reckon(seats, tally, flags.any(flag => flag.problem.severity != :note))
  for conflict in reckoning.conflicts {
    flags.push(Flag {
      problem: :conflict(conflict),
      sentence: naming_sentence(record, conflict) else sentence,
    })
  }

  if flags.all(flag => flag.problem.severity == :note) {
    flags += note_lost_votes(record, taken.room, tally)
  }

  Vote { number, sentence, record, room: taken.room, reckoning, flags: Set.of(flags).keys() }
}

// A conflict over one member is flagged where that member is named.
fn naming_sentence(record: Record, conflict: Conflict) -> Int? {
  match conflict {
    :named_while_absent(member) | :named_twice(member) =>
      record.namings.last_where(naming => naming.member == member)?.sentence
    else => none
  }
}

fn seat_of(member: Int, room: Room, namings: [Naming]) -> Seat {
  claim is_seat_of(result, member, room.places[member], namings)

  choices = namings.filter(naming => naming.member == member).map(naming => naming.choice)
  mention: Mention = match choices.first() {
    some(choice) => if choices.all(other => other == choice) {
      :named(choice)
    } else {
      :named_twice
    }
    // A chair who doesn't vote may still be named as breaking a tie.
    none => if room.places[member].whereabouts == :chairing { :named(:no_vote) } else { :unnamed }
  }

  Seat { presence: room.presence(member), mention }
}

// Finds the sides that have fewer names than votes. `reckon` finds those that have more.
fn check_lists(record: Record, seats: [Seat], tally: Tally) -> List<Flag> {
  claim every choice in counted_choices {
    if has_full_list(record, choice) and has_votes_to_give(seats, tally, choice) {
      is_in_doubt(record.doubts) or is_in_doubt(result)
    }
  }

  counted_choices.filter_map(choice => check_list(record, seats, tally, choice))
}

fn check_list(record: Record, seats: [Seat], tally: Tally, choice: Choice) -> Flag? {
  claim if has_full_list(record, choice) and has_votes_to_give(seats, tally, choice) {
    is_in_doubt(record.doubts) or result?.problem is some(:short_list(_, _, _) | :unclear_voters)
  }

  namings = record.namings.filter(naming => naming.choice == choice)

  // Someone who is given two votes is on both lists.
  on_both = namings.filter(naming => seats[naming.member].mention == :named_twice)
  named = count_named(seats, choice) + Set.of(on_both.map(naming => naming.member)).size
  is_full = namings.any(naming => naming.is_in_full_list)

  // A unanimous vote has no number, but its roll has to have everyone else who was there.
  counted = if is_full and tally.unanimous_choice() == choice {
    named + seats.count(seat => seat.presence == :present and seat.is_open())
  } else {
    Int(try tally.count(choice))
  }

  is_explained = record.doubts.any(
    doubt => doubt.problem.severity != :note
      and namings.any(naming => naming.sentence == doubt.sentence)
  )
  if namings.is_empty() or named >= counted or is_explained { return none }

  // The names that are lacking may be those whom their party's vote passed over.
  passed_over =
    record.doubts.count(doubt => doubt.problem is :passed_over(_, side) and side == choice)
  problem: Problem = if not is_full {
    :partial_list(choice, named, counted)
  } else if named + passed_over >= counted {
    :unclear_voters
  } else {
    :short_list(choice, named, counted)
  }

  Flag { problem, sentence: namings[0].sentence }
}

fn check_result(record: Record, tally: Tally, sentence: Int) -> List<Flag> {
  claim if tally.unanimous_choice() is not none and may_have_stood_apart(record) {
    is_in_doubt(result)
  }

  if tally.unanimous_choice() is not none {
    barring = record.hints.filter(hint => hint.bars_unanimity).map(hint => hint.sentence)
    return (barring + record.earlier_recusals).map(cited => Flag {
      problem: :unclear_voters,
      sentence: cited,
    })
  }

  (some(yes), some(no)) = (tally.count(:yes), tally.count(:no)) else return []
  if record.outcome == :passed and yes <= no {
    [Flag { problem: :passed_without_majority, sentence }]
  } else {
    []
  }
}

// Notes each member to whom "unanimously" would have given a vote, were they known to be there.
fn note_lost_votes(record: Record, room: Room, tally: Tally) -> List<Flag> {
  claim every flag in result { flag.problem is :unconfirmed(_) }
  claim every member, place in room.places {
    if has_lost_a_vote(member, place, record, tally) and place.sentence is some(sentence) {
      result.has(Flag { problem: :unconfirmed(member), sentence })
    }
  }

  side = tally.unanimous_choice() else return []
  if record.namings.any(naming => naming.choice == side and naming.is_in_full_list) { return [] }

  var notes = List<Flag>()
  for member, place in room.places {
    is_named = record.namings.any(naming => naming.member == member)
    if place.whereabouts == :unconfirmed and not is_named and place.sentence is some(sentence) {
      notes.push(Flag { problem: :unconfirmed(member), sentence })
    }
  }

  notes
}

// `trial` is what would be shown if nothing were in doubt.
fn check_hints(hints: [Hint], trial: Reckoning) -> List<Flag> {
  claim is_in_doubt(result) or every hint in hints { has_room_for(hint, trial) }

  hints
    .filter(hint => not has_room_for(hint, trial))
    .map(hint => Flag { problem: :no_room_for(hint.choice), sentence: hint.sentence })
}

pub fn has_room_for(hint: Hint, reckoning: Reckoning) -> Bool {
  if reckoning.tally.count(hint.choice) is some(counted) and counted < hint.count { return false }

  ballots = reckoning.ballots
  hint.candidates(ballots.size).count(member => may_be(ballots.get(member), hint.choice))
    >= hint.count
}

pub fn may_be(ballot: Ballot?, choice: Choice) -> Bool {
  shown = ballot else return false
  match shown {
    :recorded(cast) | :deduced(cast) => cast == choice
    :absent => choice == :no_vote
    :unknown => true
  }
}

pub spec fn differs_only_by_notes(vote: Vote, before: Vote) -> Bool {
  vote.number == before.number
    and vote.record == before.record
    and vote.room == before.room
    and vote.reckoning == before.reckoning
    and is_in_doubt(vote.flags) == is_in_doubt(before.flags)
}

pub spec fn keeps_contradictions(vote: Vote, uncorrected: Vote) -> Bool {
  every flag in uncorrected.flags {
    if is_contradiction(flag.problem) {
      any kept in vote.flags {
        kept.problem == flag.problem or kept.problem == :lifted(flag.problem)
      }
    }
  }
}

// Keeps as a note each contradiction that this vote has only without corrections. One that has just
// moved to another sentence is still there.
pub fn Vote.note_lifted(edit self, uncorrected: Vote) {
  claim differs_only_by_notes(self, old self)
  claim keeps_contradictions(self, uncorrected)

  gained = @flags.filter(flag => not uncorrected.flags.has(flag))
  lifted = uncorrected.flags.filter(
    flag => flag.problem.severity == :contradiction
      and not @flags.has(flag)
      and not gained.any(other => other.problem == flag.problem)
  )
  @flags += lifted.map(flag => Flag { problem: :lifted(flag.problem), sentence: flag.sentence })
}

pub fn Vote.ballot(self, member: Int) -> Ballot { @reckoning.ballots[member] }

pub fn Vote.is_contradicted(self) -> Bool {
  claim if not @reckoning.conflicts.is_empty() { result }
  claim result == any flag in @flags { is_contradiction(flag.problem) }

  @flags.any(flag => flag.problem.severity == :contradiction)
}

pub spec fn is_chief_citation(sentence: Int, vote: Vote, member: Int) -> Bool {
  first_naming = vote.record.namings.first_where(naming => naming.member == member)
  match (vote.reckoning.ballots[member], first_naming) {
    (:recorded(choice), some(naming)) => sentence == naming.sentence and naming.choice == choice
    (:recorded(_), none) | (:absent, _) => vote.room.places[member].sentence == sentence
    (:unknown, some(naming)) => sentence == naming.sentence
    (:unknown, none) | (:deduced(_), _) => sentence == vote.sentence
  }
}

// Returns the sentences that a member's ballot rests on, with the chief one first.
pub fn Vote.citations(self, member: Int) -> List<Int> {
  claim not result.is_empty()
  claim is_chief_citation(result[0], self, member)

  // A deduction cites all that was said of the vote, and what put each member where they were.
  claim if @ballot(member) is :deduced(_) {
    (every sentence in @record.sentences { result.has(sentence) }) and every place in @room.places {
      if place.sentence is some(sentence) { result.has(sentence) }
    }
  }

  named_in =
    @record.namings.filter(naming => naming.member == member).map(naming => naming.sentence)
  placed_in = @room.places[member..=member].filter_map(place => place.sentence)
  cited = match @ballot(member) {
    :recorded(_) => if named_in.is_empty() { placed_in } else { named_in }
    :absent => placed_in
    :unknown => named_in + [@sentence] + placed_in
    :deduced(_) =>
      [@sentence] + (@record.sentences + @room.places.filter_map(place => place.sentence)).sorted()
  }

  Set.of(cited).keys()
}
