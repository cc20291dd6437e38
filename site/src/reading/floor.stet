// Finds the words by which a motion gets the floor or loses it, with no vote.
import ../meeting/agenda { Proposal }
import ./business { read_heading }
import ./occasions { is_of_another_day }
import ./pieces { Clause }
import ./statements { Finding }
import ./words { is_adverb, is_committee, is_council, is_helping_word }

pub fn read_floor(text: Str, clause: Clause) -> List<Finding> {
  var findings = List<Finding>()
  for at, piece in clause.pieces {
    if piece.voice == :remark { continue }

    if puts_aside(clause, at) and has_happened(clause, at) {
      findings.push(Finding { statement: :put_aside, at })
    } else if taken_up(text, clause, at) is some(proposal) and has_happened(clause, at) {
      findings.push(Finding { statement: :taken_up(proposal), at })
    }
  }

  findings
}

fn has_happened(clause: Clause, verb: Int) -> Bool {
  clause.at(
    clause.skip(verb, -1, piece => is_helping_word(piece) or piece.key == "yet")
  ).key is not "not" | "never" | "be" and not is_of_another_day(clause, verb)
}

// Finds "the motion was tabled" and "referred it to a committee", but not "referred to the motion".
fn puts_aside(clause: Clause, verb: Int) -> Bool {
  is_shelving = match clause.at(verb).key {
    "referred" | "tabled" => true
    "laid" | "placed" => clause.pieces[verb..].any(piece => piece.key == "table")
    "sent" | "forwarded" => clause.pieces[verb..].any(is_committee)
    "held" | "set" | "put" => clause.at(verb + 1).key is "over" | "aside"
    else => false
  }

  if not is_shelving { return false }

  object = clause.at(clause.skip(verb, 1, piece => piece.key == "the"))
  subject = clause.skip(verb, -1, piece => not piece.is_question() and piece.key != "it")
  object.is_question()
    or object.key == "it"
    or clause.at(verb - 1).key is "" | ":"
    or (subject >= 0 and clause.pieces[subject..verb].any(piece => piece.key is "was" | "been"))
}

// Reads "took up Motion 2" as that motion's heading. With a result, it has the floor anyway.
fn taken_up(text: Str, clause: Clause, verb: Int) -> Proposal? {
  noun = try motion_taken_up(clause, verb)
  if clause.at(noun).cue() != :motion or clause.pieces[verb..].any(piece => piece.is_outcome()) {
    return none
  }

  end = clause.skip(noun, 1, piece => piece.key != ".")
  number = clause.skip(noun, 1, piece => piece.key is "no ." | "#")
  if number >= end { return none }

  heading = read_heading(text, Clause { pieces: clause.pieces[noun..end] })
    else read_heading(text, Clause { pieces: clause.pieces[noun..=number] })
  if heading?.proposal.number is none { none } else { heading?.proposal }
}

// Returns the place where the motion would be.
fn motion_taken_up(clause: Clause, verb: Int) -> Int? {
  subject = clause.at(
    clause.skip(
      verb,
      -1,
      piece => is_helping_word(piece) or is_adverb(piece) or piece.key is "next" | "now",
    )
  )
  is_by_council =
    is_council(subject) or subject.key is "meeting" | "members" | "debate" | "discussion"
  object = clause.skip(
    verb,
    1,
    piece => piece.key is "up" | "on" | "to" | "of" | "with" | "the" | "agenda" | "debate"
      | "discussion" | "consideration",
  )
  match (clause.at(verb).key, clause.at(verb + 1).key) {
    ("took", "up") => if is_committee(subject) { none } else { object }
    ("taken", "up") => clause.pieces[..verb].find_last_where(piece => piece.is_question())
    ("turned" | "proceeded" | "moved" | "returned" | "resumed" | "considered", _)
      if is_by_council => object
    else => none
  }
}
