// Puts votes and ballots into words, the same way on the page and in the export.
import ../correcting/comparison { Uncorrected }
import ../counting/ballots { Ballot }
import ../counting/evidence { count_open, count_unnamed, counted_choices }
import ../meeting/votes { Vote }
import ../text/corrections { Meaning }

pub table Basis | label: Str {
  recorded      | "Recorded"
  deduced       | "Deduced"
  unknown       | "Unknown"
}

// An absence is in the minutes, so it counts as recorded.
pub table basis_of(ballot: Ballot) -> Basis {
  :recorded(_) or :absent => :recorded
  :deduced(_)             => :deduced
  :unknown                => :unknown
}

pub fn ballot_word(ballot: Ballot) -> Text {
  match ballot {
    :recorded(choice) | :deduced(choice) => choice.label
    :absent => "Absent"
    :unknown => "Unknown"
  }
}

pub fn ballot_label(ballot: Ballot) -> Text {
  if ballot.choice() is some(choice) {
    "{choice.label}, {basis_of(ballot).name}"
  } else {
    ballot_word(ballot)
  }
}

pub fn marked_label(ballot: Ballot, is_marked: Bool) -> Text {
  if is_marked { "{ballot_label(ballot)}, corrected" } else { ballot_label(ballot) }
}

pub fn uncorrected_text(uncorrected: Uncorrected) -> Text {
  match uncorrected {
    :no_such_vote => "no such vote"
    :ballot(:unknown) => "unknown"
    :ballot(ballot) => "{ballot_word(ballot).lower_ascii()}, {basis_of(ballot).name}"
  }
}

pub fn meaning_text(meaning: Meaning) -> Text {
  match meaning {
    :words(words) => "“{words}”"
    :nothing => "means nothing"
  }
}

pub fn result_text(vote: Vote) -> Text { vote.record.outcome?.label else "Result not stated" }

pub fn tally_text(vote: Vote) -> Text {
  tally = vote.reckoning.tally
  if tally.unanimous_choice() is not none { return "unanimous" }

  sides = counted_choices.filter_map(choice => some("{try tally.count(choice)} {choice.phrase}"))
  if not sides.is_empty() { return sides.join(", ") }
  if vote.record.figures.is_empty() { "not counted" } else { "tally unclear" }
}

// Explains what became of the members who are neither named nor absent.
pub fn reasoning(vote: Vote) -> Text {
  (seats, tally) = (vote.reckoning.seats, vote.reckoning.tally)
  if vote.is_contradicted() {
    return "The minutes contradict themselves, so nothing is deduced."
  }

  if count_open(seats) == 0 {
    return "Every member is either named or absent, so there’s nothing to deduce."
  }

  if vote.flags.any(flag => flag.problem.severity == :unclear) {
    return "Nothing is deduced while part of the record is unclear."
  }

  if tally.unanimous_choice() is some(choice) {
    return "The vote was unanimous, so each unnamed member known to be in the room voted {choice.phrase}."
  }

  if vote.record.figures.is_empty() { return "No votes were counted, so nothing can be deduced." }
  count_reasoning(vote)
}

fn count_reasoning(vote: Vote) -> Text {
  (seats, tally) = (vote.reckoning.seats, vote.reckoning.tally)
  sides = counted_choices.filter_map(choice => {
    unnamed = count_unnamed(seats, tally, choice)
    if unnamed > 0 { some("{unnamed} {choice.phrase}") } else { none }
  })

  votes = if sides.is_empty() { "no votes" } else { sides.join(" and ") }
  members = count_open(seats).with_noun("other member", "other members")
  is_settled = vote.reckoning.ballots.any(ballot => ballot is :deduced(_))
  ending = if is_settled {
    "That leaves one possibility."
  } else {
    "That leaves more than one possibility."
  }

  "The tally has {votes} without a name, and {members} could have voted. {ending}"
}

pub fn explain_ballot(vote: Vote, member: Int) -> Text {
  match vote.ballot(member) {
    :recorded(_) => if vote.record.namings.first_where(naming => naming.member == member)
          is some(naming)
        and naming.party is some(party) {
      "The minutes name {party.name}, their party, and not them."
    } else {
      "The minutes say so by name."
    }
    :absent => "The minutes have this member out of the room when the vote was taken."
    :unknown if not vote.reckoning.seats[member].is_open() =>
      "The minutes contradict themselves about this member, so no vote is credited."
    :deduced(_) | :unknown => reasoning(vote)
  }
}
