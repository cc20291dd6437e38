// Decides which words of a sentence are the minutes' own, and which someone only said. That's all
// settled here, before anything is read. The verb decides which of three rules governs the words
// after it, and one verb may come under two.
//
// - Talk follows a phrase such as "said", which a volunteer can change. It runs until the speaker
//   does something else, and records nothing at all, so it's set apart in `DividedClause.talk`. The
//   wording of a motion is set apart in the same way.
// - A remark follows "pointed out", "criticized" or "stated that". It records no vote, result or
//   move, but it may still say who is there. It stays in its clause, and has a `Piece.voice`. Talk
//   is a remark too, which matters for where its clause ends and for the brackets in it.
// - A mention follows any verb of debate, even "seconded", but not "stated that". It's one phrase
//   on who is there, before the next comma or "and". It places nobody, and has `Piece.is_mention`.
//
// So "Lin stated that Wu had left" marks Wu absent, while "said" or "pointed out" only casts doubt.
// None of the three governs a result that the chair announces.
//
// remarks.stet finds where a remark or a mention lies, and hearsay.stet reads the doubts and hints
// that someone's words still give.
import ./announcements { Announcement, as_announced, find_announcement }
import ./business { Proposed, read_proposal, wording }
import ./clauses { resumes_action, split_clauses, take_asides }
import ./companions { is_about_a_group }
import ./pieces { Clause, Piece, Who }
import ./remarks { mark_mentions, mark_remarks }
import ./subjects { find_subject }

// `own` is what's left of a clause without its `talk`, the wording that's `moved`, and the `asides`
// in brackets after its names. `wording` has the whole of it, as a title.
pub data DividedClause {
  own: Clause,
  moved: Clause,
  talk: Clause,
  asides: List<Clause>,
  speakers: List<Who>,
  proposed: Proposed?,
  wording: Text,
}

// The quoted words come last, so that what's found in them has a piece to point to.
pub fn DividedClause.joined(self) -> Clause {
  Clause { pieces: @own.pieces + @moved.pieces + @talk.pieces }
}

pub data DividedSentence { clauses: List<DividedClause>, announcement: Announcement? }

// An announcement is talk or a remark like any other, unless `is_from_chair` says otherwise.
pub fn divide_sentence(text: Str, pieces: [Piece], is_from_chair: Bool) -> DividedSentence {
  var clauses = List<DividedClause>(), announcement: Announcement? = none
  wholes = if is_from_chair { split_clauses(pieces) } else { clauses_with_remarks(pieces) }
  for whole in take wholes {
    var clause = whole
    asides = take_asides(edit clause)
    if announcement is none {
      announcement = find_announcement(clause)
      if announcement is not none and is_from_chair { clause = as_announced(clause) }
    }

    clauses.push(divide_clause(text, clause, asides))
  }

  DividedSentence { clauses, announcement }
}

// A remark has a say in where its clause ends, and then ends with that clause.
fn clauses_with_remarks(pieces: [Piece]) -> List<Clause> {
  clauses = split_clauses(mark_remarks(Clause { pieces }).pieces)
  if clauses.size == 1 { return clauses }
  clauses.map(clause => mark_remarks(Clause {
    pieces: clause.pieces.map(piece => Piece { ..piece, voice: :minutes }),
  }))
}

fn divide_clause(text: Str, take clause: Clause, take asides: List<Clause>) -> DividedClause {
  whole_wording = wording(text, clause, 0)
  verb = clause.pieces.find_where(opens_talk)
  talk = take_quoted(edit clause, verb.map(at => at + 1))
  speakers = speakers_in(clause)
  proposed = read_proposal(text, clause.as_record() else clause)
  moved = take_quoted(edit clause, proposed?.wording_at)

  // A mention goes by the words that are beside it once the rest have been set apart.
  for edit aside in asides { mark_mentions(edit aside) }
  var divided = DividedClause {
    own: clause,
    moved,
    talk,
    asides,
    speakers,
    proposed,
    wording: whole_wording,
  }

  mark_mentions(edit divided.own)
  mark_mentions(edit divided.moved)
  mark_mentions(edit divided.talk)
  divided
}

pub fn opens_talk(piece: Piece) -> Bool { piece.cue() == :speech }

// Quoted words run to the end, or until the speaker does something else, as in "and walked out".
fn take_quoted(edit clause: Clause, from: Int?) -> Clause {
  start = from else return Clause { pieces: [] }
  var end = start
  while end < clause.pieces.size and not resumes_action(clause, end) { end += 1 }

  quoted = Clause { pieces: clause.pieces[start..end] }
  clause.pieces.remove_range(start, end)
  quoted
}

fn speakers_in(clause: Clause) -> List<Who> {
  verb = clause.pieces.find_where(opens_talk) else return []
  found = find_subject(clause, verb)
  found?.people else if is_about_a_group(clause, verb, found) { [:someone] } else { [] }
}

// Returns none unless the sentence reports speech, or opens with "he" or "she" and may go on with
// it.
pub fn speakers_of_sentence(sentence: Clause) -> List<Who>? {
  is_speech = sentence.at(0).key is "he" | "she" or sentence.pieces.any(opens_talk)
  if is_speech { speakers_in(sentence) } else { none }
}
