// Finds the sentences that the page underlines: those that name a member or a party, and gave the
// reader nothing. They may hide a departure or a vote.
import ../text/sentences { has_final_stop }
import ./debate { is_only_debate, is_reply_and_deed }
import ./pieces { Clause }
import ./reading { Reading, people_in }
import ./speech { opens_talk }
import ./words { is_verb_form }

pub fn may_cast_doubt(reading: Reading) -> Bool { gave_nothing(reading) or is_of_others(reading) }

// Sets `is_underlined` and `unread_people`, by the names in these clauses of the sentence.
pub fn mark_unread(edit reading: Reading, clauses: [Clause]) {
  reading.is_underlined = gave_nothing(reading) and may_hide_a_deed(clauses)

  // The Wu of "Wu was ill, and all other members were present" is as little known.
  reading.unread_people = if reading.is_underlined or is_of_others(reading) {
    explained = reading.statements().flat_map(people_in)
    clauses
      .flat_map(clause => clause.pieces.filter_map(piece => piece.who()))
      .filter(who => not explained.has(who))
  } else {
    []
  }
}

fn may_hide_a_deed(clauses: [Clause]) -> Bool {
  sentence = Clause { pieces: clauses.flat_map(clause => clause.pieces) }
  sentence.pieces.any(piece => piece.names_a_member_or_party())
    and not is_passed_over(sentence)
    and not clauses.all(clause => is_only_debate(clause) or gives_a_party(clause))
}

// That a motion was taken up or put aside says nothing of anyone in the sentence.
fn gave_nothing(reading: Reading) -> Bool {
  reading.passages.all(
    passage => passage.findings.all(finding => finding.statement is :taken_up(_) | :put_aside)
  )
}

fn is_of_others(reading: Reading) -> Bool {
  reading.passages.any(
    passage => passage.findings.any(finding => finding.statement is :attendance(:others_present, _))
  )
}

// Whether this may be a stray entry of a list, since it has no verb or no full stop.
pub fn may_be_entry(reading: Reading) -> Bool {
  not has_final_stop(reading.words())
    or reading.passages.all(passage => not passage.clause.pieces.any(is_verb_form))
}

fn is_passed_over(sentence: Clause) -> Bool {
  any at, piece in sentence.pieces {
    piece.cue() == :ignored or (opens_talk(piece) and not is_reply_and_deed(sentence, at))
  }
}

// Finds the aside of "Wu (Green Terrace)".
fn gives_a_party(clause: Clause) -> Bool {
  clause.pieces is [name, party] and name.is_name() and party.is_group
}
