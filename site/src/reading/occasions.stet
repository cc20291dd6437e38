// Finds the words that put a phrase on another day, in another place or in a part of the meeting.
import ./pieces { Clause, Piece }
import ./words { is_clock_time, is_council }

// Finds "Last year, Wu abstained" and "Wu voted against the budget last year".
pub fn is_of_another_day(clause: Clause, at: Int) -> Bool {
  end = clause.skip(at, 1, piece => piece.key is not "," | ";" | "and" | "but" | "after" | "that")
  opens_with_another_day(clause) or any place in at + 1..end { names_another_day(clause, place) }
}

// A motion is often about the past, so here the day has to come straight after the result or its
// figures.
pub fn is_decided_on_another_day(clause: Clause) -> Bool {
  outcome = clause.pieces.find_where(piece => piece.is_outcome()) else return false
  opens_with_another_day(clause) or any at in outcome..clause.pieces.size {
    (at == outcome or clause.at(at).kind is :score(_))
      and names_another_day(
        clause,
        clause.skip(at, 1, piece => piece.is_tally() or leads_to_day(piece)),
      )
  }
}

fn opens_with_another_day(clause: Clause) -> Bool {
  names_another_day(clause, clause.skip(-1, 1, leads_to_day))
}

fn leads_to_day(piece: Piece) -> Bool { piece.key is "at" | "in" | "during" | "the" | "its" | "it" }

// These aren't "last year's budget" or "the last meeting of the year".
fn names_another_day(clause: Clause, at: Int) -> Bool {
  (first, second, third) = (clause.at(at).key, clause.at(at + 1).key, clause.at(at + 2).key)
  is_last = first is "last" | "previous"
    and second is "meeting" | "session" | "week" | "month" | "year" | "term" | "time"
  (is_last and third is not "'" | "of")
    or (first == "yesterday" and second != "'")
    or (third == "ago" and not second.starts_with("minute") and not second.starts_with("hour"))
}

// Finds "present at a funeral", and not "present at the meeting" or "present at 10:20".
pub fn is_elsewhere(clause: Clause, at: Int) -> Bool {
  if clause.at(at + 1).key is not "at" | "in" { return false }
  end = clause.skip(at, 1, piece => piece.kind != :mark and piece.key != "and")
  not any place in at + 2..end { is_of_this_meeting(clause.at(place)) }
}

fn is_of_this_meeting(piece: Piece) -> Bool {
  is_clock_time(piece)
    or is_council(piece)
    or piece.is_vote_word()
    or piece.last_word() is "meeting" | "session" | "hall" | "chamber" | "room" | "roll" | "call"
      | "start" | "opening" | "time" | "person"
}

// Finds "until noon", "from 10:30" and "late" among the pieces from `start` to the next comma.
pub fn has_limit(clause: Clause, start: Int) -> Bool {
  end = clause.skip(start - 1, 1, piece => piece.key is not "," | ";" | ":" | "and")
  any at in start..end {
    (word, next) = (clause.at(at).key, clause.at(at + 1))
    word is "until" | "till" | "late" | "only" | "part"
      or (word is "from" | "after" and (is_clock_time(next) or next.is_question()))
  }
}
