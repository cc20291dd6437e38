// Finds the sentences that the page underlines: those that name a member and gave the reader
// nothing. They may hide a departure or a vote.
import ./pieces { Clause, Piece, members_among }
import ./reading { Reading, people_in }
import ./subjects { is_helping_word, looks_like_verb }

pub fn may_be_missed(reading: Reading) -> Bool {
  if reading.passages.any(passage => not passage.findings.is_empty()) { return false }

  sentence = Clause { pieces: reading.passages.flat_map(passage => passage.clause.pieces) }
  sentence.pieces.any(names_a_member)
    and not sentence.pieces.any(piece => piece.kind is :cue(:speech | :ignored))
    and not reading.passages.all(
      passage => is_only_debate(passage.clause) or gives_a_party(passage.clause)
    )
}

// Returns the members whom an underlined sentence names, with all who share a name that's in it.
// The Wu of "Wu was ill, and all other members were present" is as little known.
pub fn unread_members(reading: Reading) -> List<Int> {
  statements = reading.statements()
  is_of_others = statements.any(statement => statement is :attendance(:others_present, _))
  if not is_of_others and not may_be_missed(reading) { return [] }

  explained = statements.flat_map(people_in)
  named =
    reading.passages.flat_map(passage => passage.clause.pieces.filter_map(piece => piece.who()))
  members_among(named.filter(who => not explained.has(who)))
}

fn names_a_member(piece: Piece) -> Bool { piece.kind is :name(:member(_) | :one_of(_)) }

// Finds "Wu thanked the staff", and not "Wu thanked the staff and went home".
fn is_only_debate(clause: Clause) -> Bool {
  has_speaker = any at, piece in clause.pieces {
    piece.who() is not (none | some(:outsider)) and speaks(clause, at)
  }

  has_speaker and every at in 0..clause.pieces.size {
    not is_other_deed(clause, at)
      and (not names_a_member(clause.at(at)) or has_part_in_debate(clause, at))
  }
}

// Finds the aside of "Wu (Green Terrace)".
fn gives_a_party(clause: Clause) -> Bool {
  clause.pieces is [name, party] and name.is_name() and party.is_group
}

fn is_debating(piece: Piece) -> Bool {
  piece.key is "spoke" | "thanked" | "questioned" | "presented"
}

fn is_adverb(piece: Piece) -> Bool {
  piece.key is "then" | "also" | "later" | "again" | "both" | "each" or piece.key.ends_with("ly")
}

fn is_in_list(piece: Piece) -> Bool { piece.is_name() or piece.key is "," | "and" | "the" }

fn speaks(clause: Clause, name: Int) -> Bool {
  verb = clause.skip(
    name,
    1,
    piece => is_in_list(piece) or is_adverb(piece) or piece.is_group or piece.key == "of",
  )
  is_debating(clause.at(verb))
}

// A member may also be thanked or questioned, or have their motion spoken of.
fn has_part_in_debate(clause: Clause, name: Int) -> Bool {
  if clause.at(name + 1).key == "'" { return clause.at(name + 3).is_question() }
  speaks(clause, name) or is_debating(clause.at(clause.skip(name, -1, is_in_list)))
}

// Finds the last words of "spoke and exited", "spoke before leaving" and "thanked Wu, who went".
fn is_other_deed(clause: Clause, at: Int) -> Bool {
  piece = clause.at(at)
  if is_debating(piece) or is_adverb(piece) or piece.is_name() { return false }
  if (piece.key, clause.at(at + 1).key) == ("way", "out") { return true }

  lead = clause.at(clause.skip(at, -1, is_adverb))
  if lead.key is "" | "before" | "after" | "while" | "without" | "upon" | "," {
    if piece.key.ends_with("ing")
        and piece.key is not "during" | "regarding" | "following" | "asking" {
      return true
    }
  }

  is_verb = looks_like_verb(piece.key.cut(' ').0) or is_helping_word(piece)
  is_joined = lead.key is "," | "-" | "and" | "but" | "who" or clause.at(at - 1).key == "then"
  is_verb and (lead.is_name() or is_joined)
}
