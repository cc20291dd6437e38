// Finds the agenda and the minutes, whose adoption is a question of its own.
import ../meeting/agenda { Paper }
import ./pieces { Clause, Piece }
import ./words { is_article, is_preposition }

pub fn papers_in(clause: Clause) -> List<Paper> {
  List.filled_by(clause.pieces.size, at => paper_at(clause, at)).filter_map(paper => paper)
}

// Returns the paper that a clause adopts, or moves to adopt.
pub fn paper_decided(clause: Clause) -> Paper? {
  for at in 0..clause.pieces.size {
    if paper_at(clause, at) is some(paper) and is_decided(clause, at) { return paper }
  }

  none
}

// These aren't "agenda item 3", "ten minutes" or "minutes later".
fn paper_at(clause: Clause, at: Int) -> Paper? {
  piece = clause.at(at)
  if piece.kind is not :word | :proper | :name(:stranger(_)) { return none }

  (previous, next) = (clause.at(at - 1), clause.at(at + 1))
  if piece.key.ends_with("agenda") and not next.is_question() and next.key != "items" {
    return :agenda
  }

  if not piece.key.ends_with("minutes") { return none }
  is_after_date = clause.at(at - 2).kind == :proper
  is_duration = (previous.count() is not none and not is_after_date)
    or previous.key is "few" | "several" | "some"
    or next.key is "later" | "earlier"
  if is_duration { none } else { :minutes }
}

fn is_decided(clause: Clause, at: Int) -> Bool {
  lead = before_phrase(clause, at)
  (earlier, word) = (clause.at(lead - 1), clause.at(lead))
  if is_adopting(word) or (earlier.key, word.key) == ("voted", "on") { return true }

  // In "approval of the minutes", it's the approval that's the subject.
  is_in_phrase = (earlier.key is "approval" | "adoption" | "confirmation" and word.key == "of")
    or (earlier.key, word.key) == ("vote", "on")
  start = if is_in_phrase { before_phrase(clause, lead - 1) } else { lead }
  is_moved = is_in_phrase and clause.at(start).key == "for" and clause.at(start - 1).is_question()
  (is_moved or opens_subject(clause, start)) and leads_to_result(clause, at)
}

fn is_adopting(piece: Piece) -> Bool {
  piece.cue() is some(:passed | :failed)
    or piece.key is "approve" | "adopt" | "confirm" | "accept" | "reject"
}

// Returns the place before "the previous meeting's minutes", whose last word is at `noun`.
fn before_phrase(clause: Clause, noun: Int) -> Int {
  start = clause.skip(
    noun,
    -1,
    piece => (piece.kind is :word | :proper | :count(_) or piece.key == "'")
      and not (is_article(piece)
        or is_preposition(piece)
        or is_adopting(piece)
        or piece.key == "that"),
  )
  if is_article(clause.at(start)) {
    clause.skip(start, -1, piece => piece.is_tally())
  } else {
    start
  }
}

// Rules out "the item on the agenda" and "the motion to publish the minutes".
fn opens_subject(clause: Clause, lead: Int) -> Bool {
  word = clause.at(lead)
  is_in_other_subject = word.kind == :word
    and word.key is not "that" | "and"
    and (clause.at(lead - 1).key == "to" or clause.at(lead - 1).is_question())
  not is_preposition(word) and not is_in_other_subject
}

// Whether a result follows, with no new subject as in "the minutes show that the budget passed".
fn leads_to_result(clause: Clause, noun: Int) -> Bool {
  end = clause.skip(noun, 1, piece => not piece.is_outcome() and not piece.is_tally())
  end < clause.pieces.size and every at in noun + 1..end {
    piece = clause.at(at)
    is_new_subject = (piece.is_question() and piece.key != "as amended")
      or piece.key == "that"
      or (piece.key == "the" and not is_preposition(clause.at(at - 1)))
    not is_new_subject
  }
}
