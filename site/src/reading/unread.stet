// Finds the sentences that the page underlines: those that name a member and gave the reader
// nothing. They may hide a departure or a vote.
import ../text/sentences { has_final_stop }
import ./debate { is_only_debate, is_reply_and_deed }
import ./pieces { Clause, members_among }
import ./reading { Reading, people_in }
import ./subjects { is_helping_word, looks_like_verb }

pub fn may_be_missed(reading: Reading) -> Bool {
  if reading.passages.any(passage => not passage.findings.is_empty()) { return false }

  sentence = Clause { pieces: reading.passages.flat_map(passage => passage.clause.pieces) }
  sentence.pieces.any(piece => piece.names_a_member())
    and not is_passed_over(sentence)
    and not reading.passages.all(
      passage => is_only_debate(passage.clause) or gives_a_party(passage.clause)
    )
}

// Returns the members whom an underlined sentence names, with all who share a name that's in it.
// The Wu of "Wu was ill, and all other members were present" is as little known.
pub fn unread_members(reading: Reading) -> List<Int> {
  statements = reading.statements()
  is_of_others = statements.any(statement => statement is :attendance(:others_present, _))
  if not is_of_others and not may_be_missed(reading) { return [] }

  explained = statements.flat_map(people_in)
  named =
    reading.passages.flat_map(passage => passage.clause.pieces.filter_map(piece => piece.who()))
  members_among(named.filter(who => not explained.has(who)))
}

// Whether this may be a stray entry of a list, since it has no verb or no full stop.
pub fn may_be_entry(reading: Reading) -> Bool {
  not has_final_stop(reading.words())
    or reading.passages.all(
      passage => not passage.clause.pieces.any(
        piece => is_helping_word(piece) or looks_like_verb(piece.key)
      )
    )
}

fn is_passed_over(sentence: Clause) -> Bool {
  any at, piece in sentence.pieces {
    piece.cue() == :ignored or (piece.cue() == :speech and not is_reply_and_deed(sentence, at))
  }
}

// Finds the aside of "Wu (Green Terrace)".
fn gives_a_party(clause: Clause) -> Bool {
  clause.pieces is [name, party] and name.is_name() and party.is_group
}
