// Finds a result that someone says or notes. From the chair it's a record, and from anyone else
// it's talk.
import ../meeting/agenda { Reference }
import ./business { read_reference }
import ./pieces { Clause, Piece }
import ./remarks { states_that }
import ./speech { opens_talk }
import ./statements { Statement }
import ./voting { read_voting }
import ./words { is_clock_time, is_council, is_helping_word }

// `member` is the speaker, if they're named. `is_called_chair` is for a title such as "Speaker",
// and `is_presiding` says that this very sentence puts them in the chair.
pub data Announcement {
  member: Int?,
  is_called_chair: Bool,
  is_presiding: Bool,
  reference: Reference?,
  statements: List<Statement>,
}

// `chair` is the member who is known to be in the chair.
pub fn Announcement.is_by_chair(self, chair: Int?) -> Bool {
  if @member is not none and chair is not none and not @is_presiding { return @member == chair }
  @is_called_chair or @is_presiding
}

pub fn find_announcement(clause: Clause) -> Announcement? {
  verb = try announcing_verb(clause)
  start = clause.skip(verb, 1, piece => piece.key is "out" | "that" or piece.kind == :mark)
  words = Clause { pieces: clause.pieces[start..] }
  if not is_plainly_put(words) { return none }

  statements = read_voting(words).map(finding => finding.statement)
  if not statements.any(statement => statement is :vote(:outcome(_))) { return none }

  name =
    clause.skip(verb, -1, piece => is_helping_word(piece) or piece.key == "," or is_chairing(piece))
  Announcement {
    member: if clause.at(name).who() is some(:member(member)) { member } else { none },
    is_called_chair: is_chairs_title(clause, name)
      or (clause.at(name - 1).key == "," and is_chairs_title(clause, name - 2)),
    is_presiding: clause.pieces[name + 1..verb].any(is_chairing),
    reference: read_reference(words),
    statements,
  }
}

// Finds "said", "noted", "stated that" or "pointed out that".
fn announcing_verb(clause: Clause) -> Int? {
  for at, piece in clause.pieces {
    if opens_talk(piece) {
      return if piece.key is "said" | "noted" { at } else { none }
    }

    is_stated = clause.at(clause.skip(at, 1, other => other.key == "out")).key == "that"
    if is_stated
        and piece.kind == :word
        and (piece.key is "pointed" | "commented" or states_that(clause, at)) {
      return at
    }
  }

  none
}

// The key for whichever verb the chair announces with. It opens no talk, remark or mention, and
// like the key for a member's name, it keeps any rule from going by how the word was spelled.
const any_announcing_verb = "announced"

// Returns the clause as it's read when its announcement is the chair's.
pub fn as_announced(take clause: Clause) -> Clause {
  verb = announcing_verb(clause) else return clause
  clause.pieces[verb] = Piece { ..clause.pieces[verb], kind: :word, key: any_announcing_verb }

  // The comma of "The Speaker, Lin, said" would leave Lin unexplained.
  if clause.at(verb - 1).key == "," { clause.pieces.remove(verb - 1) }
  clause
}

fn is_chairing(piece: Piece) -> Bool { piece.cue() is some(:chair | :silent_chair) }

// Finds "the Speaker" and "Chair Lin", and not "a speaker" or "Committee Chair Lin".
fn is_chairs_title(clause: Clause, at: Int) -> Bool {
  previous = clause.at(at - 1)
  clause.at(at).first_word() is "speaker" | "chair" | "chairperson" | "chairman" | "chairwoman"
    and (previous.kind == :mark
      or previous.key is "the" | "then" | "later"
      or is_clock_time(previous)
      or is_council(previous))
    and clause.at(clause.skip(at, -1, piece => piece.key == "the")).key is not "of" | "to"
}

// Rules out "a similar motion passed", "he hoped it passed" and "it would have passed".
fn is_plainly_put(words: Clause) -> Bool {
  outcome = words.pieces.find_where(piece => piece.is_outcome()) else return false
  first = words.at(0)
  is_definite = first.key is "the" | "this" | "it" or first.is_question() or words.at(1).key == "'"
  is_hedged = words.pieces[..outcome].any(
    piece => piece.key is "would" | "could" | "should" | "might" | "may" | "must" | "will" | "not"
      | "never" | "similar" | "same" | "earlier" | "previously" | "that"
  )
  is_definite and not is_hedged and not words.at(outcome).is_committees
}
