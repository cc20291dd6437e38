// Finds a roll call or a withdrawal that's moved or requested. Neither is a phrase in a list, since
// "on a roll call" and "to withdraw the subsidy" are no procedural questions.
import ../meeting/agenda { Reference }
import ./pieces { Clause, Piece }
import ./reading { Passage }
import ./words { is_helping_word }

// Marks the word that opens one, such as "for" or "that", as if it were "to postpone". A request
// for any procedure is a motion, if it has a result.
pub fn mark_procedures(take sentence: Clause) -> Clause {
  for at in 1..sentence.pieces.size {
    if may_open_one(sentence, at) and names_one(sentence, at) {
      sentence.pieces[at].kind = :cue(:procedure)
    }

    if sentence.at(at).cue() != :procedure { continue }

    noun = before_mover(sentence, at)
    if sentence.at(noun).key == "request" and has_result(sentence, noun) {
      sentence.pieces[noun].kind = :cue(:motion)
    }
  }

  sentence
}

// Rules out "At Wu's request for a roll call, it passed" and "A request was made, and it passed".
fn has_result(sentence: Clause, request: Int) -> Bool {
  lead = sentence.at(
    sentence.skip(
      request,
      -1,
      piece => piece.is_name() or piece.key is "the" | "a" | "his" | "her" | "'" | "s",
    )
  )
  ending =
    sentence.at(sentence.skip(request, 1, piece => not piece.is_outcome() and piece.key != "and"))
  lead.is_outcome() or ((lead.kind == :mark or lead.key is "and" | "but") and ending.is_outcome())
}

// Returns the place of "motion" in "a motion by Wu for", whose last word is at `link`.
fn before_mover(sentence: Clause, link: Int) -> Int {
  has_mover = sentence.at(link - 1).is_name() and sentence.at(link - 2).key is "by" | "of" | "from"
  if has_mover { link - 3 } else { link - 1 }
}

fn may_open_one(sentence: Clause, at: Int) -> Bool {
  link = sentence.at(at).key
  if link is not "to" | "for" | "that" | "a" { return false }

  // "Put the motion to a roll call" moves nothing.
  if link == "to" and sentence.at(at + 1).key is "a" | "the" | "roll" | "rollcall" | "recorded" {
    return false
  }

  lead = sentence.at(before_mover(sentence, at))
  lead.cue() is some(:moved | :motion) or is_request(lead) or (link == "to" and lead.is_tally())
}

fn is_request(piece: Piece) -> Bool { piece.key is "request" | "requested" | "asked" | "demanded" }

fn names_one(words: Clause, link: Int) -> Bool {
  at = words.skip(link, 1, is_in_procedure)
  (word, next) = (words.at(at), words.at(at + 1))
  object = words.at(
    words.skip(at, 1, piece => piece.key is "of" | "the" | "his" | "her" | "their" | "its")
  )
  match word.key {
    "rollcall" | "withdrawn" => true
    "roll" => next.key == "call"
    "recorded" => next.is_vote_word()
    "withdraw" | "withdrawal" => object.is_question()
      or object.kind == :mark
      or object.is_outcome()
      or object.key is "it" | "was"
    else => false
  }
}

// These may stand in "that the vote on it be taken by roll call".
fn is_in_procedure(piece: Piece) -> Bool {
  piece.is_question()
    or piece.is_vote_word()
    or piece.count() is not none
    or piece.key is "the" | "a" | "it" | "its" | "his" | "her" | "on" | "by" | "to" | "for" | "be"
      | "take" | "taken" | "hold" | "held" | "have" | "put" | "decide" | "decided" | "conducted"
      | "leave" | "permission"
}

// Finds the motion in "to postpone the motion" and "for a roll call on the motion".
pub fn is_part_of_procedure(clause: Clause, noun: Int) -> Bool {
  start = clause.skip(
    noun,
    -1,
    piece => piece.cue() != :procedure
      and (is_in_procedure(piece)
        or piece.key is "an" | "withdraw" | "withdrawal" | "of" | "roll" | "call" | "rollcall"),
  )
  clause.at(start).cue() == :procedure
}

// Finds "Wu asked to withdraw the motion".
pub fn requests_procedure(clause: Clause) -> Bool {
  clause.pieces.any(is_request) and clause.pieces.any(piece => piece.cue() == :procedure)
}

// Returns "the request was rejected" as a vote on a procedure. It's none for "at Wu's request, it
// passed".
pub fn as_vote_on_request(passage: Passage) -> Passage? {
  clause = passage.clause
  noun = try clause.pieces.find_where(piece => piece.key == "request")
  if not clause.at(clause.skip(noun, 1, is_helping_word)).is_outcome() { return none }
  Passage { ..passage, reference: Reference { kind: :procedure } }
}
