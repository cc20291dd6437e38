// Follows a list past the reasons in it, as in "Absent: Tsai, on sick leave; Wu, abroad".
import ../text/cues { Cue }
import ./pieces { Clause }
import ./subjects { colon_after }
import ./words { is_preposition, is_verb_form }

// Returns the meaning of the last label before this place, if its list may have reasons. A note
// under "Present:" is too often a limit.
pub fn label_before(clause: Clause, end: Int) -> Cue? {
  colon = clause.skip(end, -1, piece => piece.key != ":")
  for at in 0..colon {
    piece = clause.at(at)
    is_label = piece.cue() == :absent or piece.is_plain_choice()
    if is_label and colon_after(clause, at) == colon { return piece.cue() }
  }

  none
}

// Whether the name at this place has nothing after it but a reason, if that.
pub fn is_entry(clause: Clause, name: Int, label: Cue) -> Bool {
  if clause.at(name).who() is none | some(:someone | :everyone | :outsider) { return false }

  next = clause.at(name + 1)
  may_open_reason =
    next.key is "" | "." | "," | ";" | "-" | "(" | "and" | "due" | "because" or is_preposition(next)
  may_open_reason
    and every at in name + 1..reason_end(clause, name) { is_in_reason(clause, name, at, label) }
}

pub fn reason_end(clause: Clause, name: Int) -> Int {
  clause.skip(name, 1, piece => not piece.is_name() and piece.key != ";")
}

// The only verbs in a reason are those of "Wu, hospitalized" and "Wu, who was ill".
fn is_in_reason(clause: Clause, name: Int, at: Int, label: Cue) -> Bool {
  piece = clause.at(at)
  if piece.cue() is some(cue) {
    return cue == label or (piece.key == "for" and clause.at(at + 1).kind == :word)
  }

  // After a second comma, the name may be the subject of a sentence.
  if piece.key == "," and at > name + 1 {
    return clause.at(at + 1).kind != :word or clause.at(at + 1).key == "and"
  }

  is_deed = is_verb_form(piece) or piece.key == "spoke"
  is_relative = clause.at(name + 2).key == "who"
  piece.key != ":"
    and (not is_deed or is_relative or (at == name + 2 and clause.at(name + 1).kind == :mark))
}
