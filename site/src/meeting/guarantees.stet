// Carries the proofs of possibilities.stet over to the votes that the page shows, in terms of the
// room, the names and the flags.
import ../counting/evidence { Choice }
import ../counting/possibilities {
  conflicts_are_real, contradictions_are_flagged, deduction_is_certain, example, fits_count,
}
import ./record { Hint }
import ./votes { Vote, may_be }
import ./written { is_given, is_in_doubt, is_named, is_named_in_person, parties_give_way }

spec fn could_have_chosen(vote: Vote, member: Int, choice: Choice) -> Bool {
  (place, namings) = (vote.room.places[member], vote.record.namings)
  if place.whereabouts == :outside and choice != :no_vote { return false }
  if is_named(member, namings) {
    return every naming in namings { naming.member != member or naming.choice == choice }
  }

  match (place.whereabouts, vote.reckoning.tally.unanimous_choice()) {
    (:chairing, _) => choice == :no_vote
    (:inside, some(side)) => choice == side
    else => true
  }
}

// `choices` has what each member did.
spec fn could_have_happened(vote: Vote, choices: [Choice]) -> Bool {
  choices.size == vote.room.places.size
    and (every member, choice in choices { could_have_chosen(vote, member, choice) })
    and fits_count(vote.reckoning.tally, choices, :yes)
    and fits_count(vote.reckoning.tally, choices, :no)
    and fits_count(vote.reckoning.tally, choices, :abstain)
}

// However the council voted, so long as the minutes fit it, no member is shown with another vote.
pub proof fn no_ballot_is_wrong(vote: Vote, choices: [Choice], member: Int) {
  require could_have_happened(vote, choices) and 0 <= member < choices.size
  claim if vote.ballot(member) is :recorded(choice) | :deduced(choice) { choices[member] == choice }

  deduction_is_certain(
    vote.reckoning.seats,
    vote.reckoning.tally,
    is_in_doubt(vote.flags),
    choices,
    member,
  )
}

// Where a tally in numbers gives anyone a vote, each vote that has no name was cast by somebody.
pub proof fn hints_are_borne_out(vote: Vote, choices: [Choice], hint: Hint) {
  require could_have_happened(vote, choices) and vote.record.hints.has(hint)
  require vote.reckoning.tally is :counted(_)
  require any ballot in vote.reckoning.ballots { ballot is :deduced(_) }
  claim hint.candidates(choices.size).count(member => choices.get(member) == hint.choice)
    >= hint.count

  the_table_is_complete(vote, choices, hint.candidates(choices.size), hint.choice)
}

// A tally in numbers settles every open seat or none, so each ballot shows what its member did.
proof fn the_table_is_complete(vote: Vote, choices: [Choice], members: [Int], choice: Choice) {
  require could_have_happened(vote, choices) and vote.reckoning.tally is :counted(_)
  require any ballot in vote.reckoning.ballots { ballot is :deduced(_) }
  claim members.count(member => may_be(vote.reckoning.ballots.get(member), choice))
    <= members.count(member => choices.get(member) == choice)

  if members.first() is some(member) {
    if 0 <= member < choices.size { no_ballot_is_wrong(vote, choices, member) }
    the_table_is_complete(vote, choices, members[1..], choice)
  }
}

// A vote that couldn't have happened is flagged as a contradiction, so no deduction rests on one.
pub proof fn impossible_votes_are_flagged(vote: Vote) {
  require not vote.is_contradicted()
  claim could_have_happened(vote, example(vote.reckoning.seats, vote.reckoning.tally))

  contradictions_are_flagged(vote.reckoning.seats, vote.reckoning.tally, is_in_doubt(vote.flags))
}

pub proof fn possible_votes_have_no_conflict(vote: Vote, choices: [Choice]) {
  require could_have_happened(vote, choices)
  claim vote.reckoning.conflicts.is_empty()

  conflicts_are_real(vote.reckoning.seats, vote.reckoning.tally, is_in_doubt(vote.flags), choices)
}

// A vote is recorded exactly when the minutes give it, and no other, to someone who isn't absent.
pub proof fn recorded_votes_are_written(vote: Vote, member: Int, choice: Choice) {
  require 0 <= member < vote.room.places.size

  spec place = vote.room.places[member]
  claim (vote.ballot(member) == :recorded(choice))
    == (place.whereabouts != :outside and every other: Choice {
      is_given(member, other, place, vote.record.namings) == (other == choice)
    })
}

// Only someone who was out of the room is shown as absent, and they always are unless they're named
// as voting.
pub proof fn absences_are_written(vote: Vote, member: Int) {
  require 0 <= member < vote.room.places.size
  claim (vote.ballot(member) == :absent)
    == (vote.room.places[member].whereabouts == :outside and every naming in vote.record.namings {
      naming.member != member or naming.choice == :no_vote
    })
}

// Whatever their party did, an absent member is shown as absent and a silent chair as not voting,
// and a member who has one vote by name is shown with that. `keeps_the_rules` gives what's
// required.
pub proof fn parties_overrule_nobody(vote: Vote, member: Int, choice: Choice) {
  require 0 <= member < vote.room.places.size
  require parties_give_way(vote.record.namings, vote.room.places)

  spec whereabouts = vote.room.places[member].whereabouts
  spec is_named_alike = every naming in vote.record.namings {
    naming.member != member or naming.party is not none or naming.choice == choice
  }

  claim if is_named_in_person(member, vote.record.namings) {
    if is_named_alike and whereabouts != :outside { vote.ballot(member) == :recorded(choice) }
  } else {
    (whereabouts != :outside or vote.ballot(member) == :absent)
      and (whereabouts != :chairing or vote.ballot(member) == :recorded(:no_vote))
  }
}

// A member who is no longer known to be in the room isn't shown as absent for that, and gets no
// vote from "unanimously".
pub proof fn doubted_members_are_left_open(vote: Vote, member: Int) {
  require 0 <= member < vote.room.places.size
  require vote.room.places[member].whereabouts == :unconfirmed
  claim vote.ballot(member) != :absent
  claim if vote.reckoning.tally.unanimous_choice() is not none {
    vote.ballot(member) is not :deduced(_)
  }
}
