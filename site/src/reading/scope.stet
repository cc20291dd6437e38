// Finds the phrases that aren't about the vote beside them, as in "abstained on all items".
import ./pieces { Clause, Piece }
import ./statements { Finding }

pub fn reaches_other_votes(clause: Clause, at: Int) -> Bool {
  noun = clause.skip(at, 1, leads_to_noun)
  is_plural = clause.at(noun).key is "motions" | "items" | "bills" | "proposals" | "amendments"
  is_plural or clause.at(noun).key is "next" | "throughout" or any place in at + 1..noun {
    is_of_all(clause.at(place)) and stands_for_business(clause.at(noun))
  }
}

// Finds "absent for this vote", "absent during the vote on Motion 2" and "For this item, Wu was
// absent".
pub fn is_for_one_vote(clause: Clause, at: Int) -> Bool {
  if clause.at(at).is_departure() or runs_on(clause) { return false }
  names_one_vote(clause, at + 1) or (clause.at(0).key == "for" and names_one_vote(clause, 0))
}

// "From Motion 2" may mean from then on, and "the next item" isn't known yet.
fn names_one_vote(clause: Clause, link: Int) -> Bool {
  if clause.at(link).key is not "for" | "during" | "from" | "at" | "in" | "on" { return false }
  noun =
    clause.skip(link, 1, piece => piece.key is "the" | "this" | "that" | "next" | "time" | "of")
  clause.at(noun).key == "vote"
    or (clause.at(noun).is_question()
      and clause.at(link).key != "from"
      and clause.at(noun - 1).key != "next")
}

// Finds "and the rest of the meeting", "and the next" and "and Motion 2".
fn runs_on(clause: Clause) -> Bool {
  any at, piece in clause.pieces {
    piece.key is "rest" | "remainder" | "remaining" | "thereafter" | "onward" | "onwards"
        | "subsequent"
      or (piece.key == "and" and names_more_business(clause, at))
  }
}

fn names_more_business(clause: Clause, joint: Int) -> Bool {
  at = clause.skip(joint, 1, piece => piece.key is "for" | "the" or piece.is_question())
  clause.at(at).key is "next" | "following" | "all"
    or (clause.at(at).count() is not none and clause.at(joint - 1).count() is not none)
}

fn leads_to_noun(piece: Piece) -> Bool {
  is_of_all(piece)
    or piece.count() is not none
    or piece.key is "on" | "from" | "for" | "in" | "of" | "the" | "these" | "voting" | "remaining"
      | "himself" | "herself" | "themselves"
}

fn is_of_all(piece: Piece) -> Bool {
  piece.key is "all" | "both" | "every" | "each" | "entire" | "whole"
}

fn stands_for_business(piece: Piece) -> Bool {
  piece.is_question() or piece.is_vote_word() or piece.key is "meeting" | "session" | "." | ""
}

// The minutes don't say just which votes these were, so they're no record of any.
pub fn mark_other_votes(clause: Clause, edit findings: List<Finding>) {
  for edit finding in findings {
    if not reaches_other_votes(clause, finding.at) { continue }
    finding.statement = match finding.statement {
      :vote(:named(choice, subject)) if tells_of_a_vote(clause, finding.at) =>
        :other_votes(choice, subject.people)
      :hearsay(choice, people) => :other_votes(choice, people)
      else => continue
    }
  }
}

// "Wu opposed both motions" is only debate.
fn tells_of_a_vote(clause: Clause, at: Int) -> Bool {
  clause.at(at).choice() is some(:abstain | :no_vote) or clause.at(at - 1).is_vote_word()
}
