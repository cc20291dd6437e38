// Splits a sentence's pieces into clauses, each of which is about one question at most.
import ./exceptions { exception_at }
import ./papers { papers_in }
import ./pieces { Clause, Piece }
import ./reasons { is_entry, label_before }

// A result in a remark, as `pieces` have them marked, opens no new clause after it.
pub fn split_clauses(pieces: [Piece]) -> List<Clause> {
  sentence = Clause { pieces }
  var clauses = List<Clause>(), start = 0
  for at in 0..pieces.size {
    if starts_new_clause(sentence, start, at) {
      clauses.push(Clause { pieces: pieces[start..at] })
      start = at + 1
    }
  }

  clauses + [Clause { pieces: pieces[start..] }]
}

fn starts_new_clause(sentence: Clause, start: Int, at: Int) -> Bool {
  match sentence.at(at).key {
    // A semicolon with only names or a reason after it is a part of a list, and an exception needs
    // what it follows.
    ";" => {
      entry = sentence.skip(at, 1, piece => piece.key == "and")
      if label_before(sentence, at) is some(label) and is_entry(sentence, entry, label) {
        return false
      }

      next = sentence.at(sentence.skip(at, 1, piece => piece.is_name() or piece.key is "," | "and"))
      (next.kind != :mark or next.key is ":" | "-" | "'") and exception_at(sentence, at + 1) is none
    }
    "and" if has_paper_after_result(sentence, start, at) => true
    "," | "and" | "but" => {
      outcome = sentence.skip(at, 1, leads_to_outcome)
      if not sentence.at(outcome).is_outcome() { return false }

      // "Motion 2, approved in committee, passed" is about one question.
      has_subject = sentence.pieces[at..outcome].any(
        piece => piece.is_question() or piece.key is "it" | "which"
      )
      sentence.pieces[start..at].any(
        piece => (piece.voice != :remark or sentence.at(at).voice != :remark)
          and (piece.cue() == :moved
            or (piece.is_outcome() and (has_subject or not piece.is_committees)))
      )
    }
    else => false
  }
}

// Finds the joint of "the motion passed and the minutes were approved".
fn has_paper_after_result(sentence: Clause, start: Int, joint: Int) -> Bool {
  opening = Clause { pieces: sentence.pieces[joint + 1..].first_items(3) }
  not papers_in(opening).is_empty()
    and sentence.pieces[start..joint].any(piece => piece.is_outcome() and piece.voice != :remark)
    and sentence.pieces[joint..].any(piece => piece.is_outcome())
}

fn leads_to_outcome(piece: Piece) -> Bool {
  piece.is_question()
    or piece.count() is not none
    or piece.key is "," | "and" | "the" | "it" | "which" | "was" | "then"
}

// Takes out the brackets that follow names, as in "Wu (on leave), Lin", so that the list is whole.
// Each is returned as a clause of its own, which begins with its name. The brackets of
// "all members (except Wu)" stay, since they're a part of what's said.
pub fn take_asides(edit clause: Clause) -> List<Clause> {
  var asides = List<Clause>(), at = 1
  while at < clause.pieces.size {
    is_aside = clause.at(at).key == "(" and clause.at(at - 1).who() is not (none | some(:everyone))
    if is_aside and clause.pieces[at..].find_where(piece => piece.key == ")") is some(size) {
      asides.push(Clause { pieces: [clause.at(at - 1)] + clause.pieces[at + 1..at + size] })
      clause.pieces.remove_range(at, at + size + 1)
    } else {
      at += 1
    }
  }

  asides
}

// Whether a speaker goes on to do something else at this joint, which ends what they said.
pub fn resumes_action(clause: Clause, at: Int) -> Bool {
  next = clause.at(clause.skip(at, 1, piece => piece.key == "then"))
  is_action =
    next.key == "voted" or next.cue() is some(:left | :moved | :abstain | :no_vote | :withdrawn)
  is_action and clause.at(at).key is "and" | "but" | "then"
}
