// Reads which question a clause proposes or refers to.
import unicode

import ../meeting/agenda { Proposal, QuestionKind, Reference }
import ../text/numbers
import ../text/tokens { starts_with_digit }
import ./papers { paper_decided, papers_in }
import ./pieces { Clause, Piece }
import ./procedures { is_part_of_procedure }

// `at` is the phrase that proposes it, and its own wording runs from the piece `wording_at`.
pub data Proposed { proposal: Proposal, at: Int, wording_at: Int }

pub fn read_proposal(text: Str, clause: Clause) -> Proposed? {
  read_heading(text, clause) else read_move(text, clause)
}

// Reads "Motion 2: Bus fares", "Motion 2 (Bus fares)" or "Motion 2" alone. If a result follows the
// colon, there's nothing new to propose.
pub fn read_heading(text: Str, clause: Clause) -> Proposed? {
  at = heading_start(clause)
  if not clause.at(at).is_question() { return none }

  mark = clause.skip(
    at,
    1,
    piece => is_number(piece) or piece.is_question() or piece.key is "no ." | "#" | "to",
  )
  reference = reference_at(clause, at)
  if mark == clause.pieces.size and reference.number is not none {
    proposal = Proposal {
      ..implied_proposal(reference, wording(text, clause, at)),
      is_heading: true,
    }

    return Proposed { proposal, at, wording_at: mark }
  }

  close = clause.skip(mark, 1, piece => piece.key != ")")
  is_bracketed = clause.at(mark).key == "("
    and reference.number is not none
    and clause.at(close + 1).key is "" | "." | ":"
  if clause.at(mark).key is not ":" | "." | "-" and not is_bracketed { return none }
  if clause.at(mark + 1).is_outcome() or (is_bracketed and clause.at(close + 2).is_outcome()) {
    return none
  }

  outcome = clause.skip(mark, 1, piece => not piece.is_outcome())
  if clause.at(outcome + 1).kind is :score(_) | :cue(:unanimous) { return none }

  title_end = if is_bracketed { close } else { clause.pieces.size }
  proposal = Proposal {
    ..implied_proposal(
      reference,
      wording(text, Clause { pieces: clause.pieces[..title_end] }, mark + 1),
    ),
    is_heading: true,
    may_adopt: papers_in(Clause { pieces: clause.pieces[mark..] }),
  }

  Proposed { proposal, at, wording_at: mark + 1 }
}

fn heading_start(clause: Clause) -> Int {
  clause.skip(-1, 1, piece => piece.kind is :mark | :count(_) or piece.key == "agenda")
}

// Reads "Lin moved that…", "Wu proposed an amendment to…" and "An amendment was moved by Wu".
fn read_move(text: Str, clause: Clause) -> Proposed? {
  at = try clause.pieces.find_where(piece => piece.cue() == :moved)
  wording_at =
    clause.skip(at, 1, piece => piece.key is not "that" | "to" | ":" and piece.cue() != :procedure)
  opening = clause.pieces[..wording_at]
  if opening.any(piece => piece.is_outcome()) { return none }

  has_mover = opening.any(piece => piece.is_name())
  if not opening.any(piece => piece.is_question())
      and not (has_mover and (wording_at == at + 1 or clause.at(at + 1).key == "by")) {
    return none
  }

  kind_at = find_kind(clause, wording_at)
  named = opening.find_where(piece => piece.is_question()).map(noun => reference_at(clause, noun))
  proposal = Proposal {
    kind: if kind_at is some(place) { kind_of(clause.at(place)) } else { :motion },
    title: wording(text, clause, if wording_at + 1 < clause.pieces.size { wording_at } else { 0 }),
    number: named?.number,
    noun: named?.noun,
    is_of_floor: ends_with_motion(clause),
    mover: mover_in(opening),
    target: if kind_at is some(place) { target_after(clause, place) } else { none },
    paper: if kind_at is none and named?.number is none { paper_decided(clause) } else { none },
    may_adopt: papers_in(clause),
  }

  Proposed { proposal, at, wording_at }
}

// Finds "moved the motion", "moved to adopt it" and "moved that the motion be adopted".
fn ends_with_motion(clause: Clause) -> Bool {
  last = clause.skip(clause.pieces.size, -1, piece => piece.is_outcome() or piece.key is "." | "be")
  clause.at(last).key is "it" | "adoption" | "approval"
    or (clause.at(last).is_question() and clause.at(last - 1).key is "the" | "this")
}

// "To amend the bylaws" is a motion of its own, but that can't be told from the words alone.
fn find_kind(clause: Clause, wording_at: Int) -> Int? {
  clause.pieces.first_items(wording_at + 5)
    .find_where(piece => piece.cue() is some(:amendment | :procedure))
}

fn kind_of(piece: Piece) -> QuestionKind {
  match piece.cue() {
    some(:amendment) => :amendment
    some(:procedure) => :procedure
    else => :motion
  }
}

fn mover_in(pieces: [Piece]) -> Int? {
  first = try pieces.first_where(piece => piece.is_name())
  if first.kind is :name(:member(member)) { member } else { none }
}

// Returns the clause's own words from a piece on, as a title.
pub fn wording(text: Str, clause: Clause, from: Int) -> Text {
  first = clause.skip(from - 1, 1, piece => piece.key is ":" | "which")
  if first >= clause.pieces.size { return "" }

  words = text[clause.at(first).start..clause.at(clause.pieces.size - 1).end].trim_suffix(".")
  initial = words.first_chars(1)
  unicode.upper(initial) + words[initial.size..]
}

// Makes a question for a result whose proposal the minutes never gave.
pub fn implied_proposal(reference: Reference, title: Str) -> Proposal {
  target = reference.motion_number.map(number => Reference { kind: :motion, number })
  Proposal {
    kind: reference.kind,
    title,
    number: reference.number,
    noun: reference.noun,
    mover: reference.mover,
    target,
    paper: reference.paper,
  }
}

// Returns the question that a clause is about, which is the one nearest before its result.
pub fn read_reference(clause: Clause) -> Reference? {
  if procedure_decided(clause) is not none { return Reference { kind: :procedure } }

  outcome = clause.pieces.find_where(piece => piece.is_outcome()) else 0
  var best: Int? = none
  for at, piece in clause.pieces {
    if not piece.is_question() { continue }
    if best is none or (at < outcome and not is_modifier(clause, at)) { best = at }
  }

  reference = best.map(at => reference_at(clause, at))
  paper = paper_decided(clause) else return reference
  opens_with_number = reference?.number is not none and best == heading_start(clause)
  if opens_with_number or reference?.kind is some(:amendment | :procedure) { return reference }

  is_called_a_motion =
    best is some(at) and clause.at(at).key == "motion" and reference?.number is none
  Reference { kind: if is_called_a_motion { :motion } else { :adoption }, paper }
}

// Finds the "to postpone" of "voted 9-2 to postpone it", which is a question of its own.
pub fn procedure_decided(clause: Clause) -> Int? {
  at = try clause.pieces.find_where(piece => piece.cue() == :procedure)
  previous = clause.at(at - 1)
  is_decided = (previous.is_tally() or previous.key is "voted" | "agreed")
    and clause.pieces.any(piece => piece.is_tally())
    and not clause.pieces.any(piece => piece.is_outcome())
  if is_decided { at } else { none }
}

// Whether this only says more about an earlier question, as in "the amendment to Motion 2".
fn is_modifier(clause: Clause, at: Int) -> Bool {
  previous =
    clause.at(clause.skip(at, -1, piece => piece.key is "the" | "an" or piece.count() is not none))
  clause.at(at).key == "as amended"
    or previous.key is "to" | "with" | "without" | "including" | "amend"
    or is_part_of_procedure(clause, at)
}

fn reference_at(clause: Clause, at: Int) -> Reference {
  // A "motion to amend" is an amendment, and a "motion to postpone" is procedural.
  has_mover = clause.at(at + 1).key == "by" and clause.at(at + 3).cue() == :procedure
  next = if has_mover {
    at + 3
  } else {
    clause.skip(at, 1, piece => piece.key == "to" and piece.cue() is none)
  }

  kind_at = if clause.at(next).key == "amend" or clause.at(next).cue() == :procedure {
    next
  } else {
    at
  }

  target_at = target_place(clause, kind_at)
  is_possessive = clause.at(at - 1).key == "s" and at >= 3
  number = number_of(clause, at)
  Reference {
    kind: kind_of(clause.at(kind_at)),
    number,
    noun: if number is none or clause.at(kind_at).cue() != :motion {
      none
    } else {
      clause.at(at).key
    },
    mover: if is_possessive { mover_in(clause.pieces[at - 3..at]) } else { none },
    motion_number: if clause.at(target_at).cue() == :motion {
      number_of(clause, target_at)
    } else {
      none
    },
    is_main: clause.pieces.any(piece => piece.key is "main motion" | "as amended"),
  }
}

fn target_place(clause: Clause, at: Int) -> Int {
  clause.skip(at, 1, piece => is_number(piece) or piece.key is "to" | "the")
}

fn target_after(clause: Clause, at: Int) -> Reference? {
  target_at = target_place(clause, at)
  if clause.at(target_at).is_question() { reference_at(clause, target_at) } else { none }
}

// Reads the number of "Motion 2", "Proposal No. 11203" or "the second amendment".
fn number_of(clause: Clause, at: Int) -> Text? {
  next = clause.at(clause.skip(at, 1, piece => piece.key is "no ." | "#"))
  if is_number(next) and clause.at(at).key != "as amended" {
    return if next.count() is some(count) { "{count}" } else { next.key }
  }

  if clause.at(at).cue() != :amendment { return none }
  "{try numbers.ordinal_value(clause.at(at - 1).key)}"
}

fn is_number(piece: Piece) -> Bool {
  piece.count() is not none or (piece.kind == :word and starts_with_digit(piece.key))
}
