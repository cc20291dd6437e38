// Finds the sentences that the page underlines: those that name a member and gave the reader
// nothing. They may hide a departure or a vote.
import ./debate { is_only_debate, is_reply_and_deed }
import ./pieces { Clause, members_among }
import ./reading { Reading, people_in }

pub fn may_be_missed(reading: Reading) -> Bool {
  if reading.passages.any(passage => not passage.findings.is_empty()) { return false }

  sentence = Clause { pieces: reading.passages.flat_map(passage => passage.clause.pieces) }
  sentence.pieces.any(piece => piece.names_a_member())
    and not is_passed_over(sentence)
    and not reading.passages.all(
      passage => is_only_debate(passage.clause) or gives_a_party(passage.clause)
    )
}

// Returns the members whom an underlined sentence names, with all who share a name that's in it.
// The Wu of "Wu was ill, and all other members were present" is as little known.
pub fn unread_members(reading: Reading) -> List<Int> {
  statements = reading.statements()
  is_of_others = statements.any(statement => statement is :attendance(:others_present, _))
  if not is_of_others and not may_be_missed(reading) { return [] }

  explained = statements.flat_map(people_in)
  named =
    reading.passages.flat_map(passage => passage.clause.pieces.filter_map(piece => piece.who()))
  members_among(named.filter(who => not explained.has(who)))
}

fn is_passed_over(sentence: Clause) -> Bool {
  any at, piece in sentence.pieces {
    piece.cue() == :ignored or (piece.cue() == :speech and not is_reply_and_deed(sentence, at))
  }
}

// Finds the aside of "Wu (Green Terrace)".
fn gives_a_party(clause: Clause) -> Bool {
  clause.pieces is [name, party] and name.is_name() and party.is_group
}
