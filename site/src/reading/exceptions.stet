// Finds the people whom a clause excepts, as in "all members other than Wu".
import ./pieces { Clause, Piece, Who }
import ./subjects { NameList, trailing_list }
import ./words { is_helping_word, stands_for_all }

// `at` is the word that makes the exception. There are no `names` in "except for the opposition".
pub data Exception { at: Int, names: NameList? }

pub fn find_exceptions(clause: Clause) -> List<Exception> {
  var exceptions = List<Exception>()
  for at in 0..clause.pieces.size {
    if exception_at(clause, at) is some(exception) { exceptions.push(exception) }
  }

  exceptions
}

pub fn Exception.people(self, clause: Clause) -> List<Who> {
  names = @names else return [:someone]
  var people = names.people(clause)

  // The list may go on after a reason, as in "except Wu, who was ill, and Tsai".
  for at in names.last + 1..clause.skip(names.last, 1, piece => not piece.is_outcome()) {
    if (clause.at(at - 2).key, clause.at(at - 1).key) is ("," | ";", "and")
        and trailing_list(clause, at) is some(more)
        and clause.at(more.last + 1).kind == :mark {
      people += more.people(clause)
    }
  }

  people
}

// Whether the name at this place is left out of what's said. "Nobody other than Wu" means Wu.
pub fn is_excepted(clause: Clause, at: Int) -> Bool {
  find_exceptions(clause).any(exception => {
    names = exception.names else return false
    others = clause.skip(exception.at, -1, piece => piece.who() == :someone or piece.key == "else")
    names.first <= at <= names.last and clause.at(others).count() != 0
  })
}

pub fn exception_at(clause: Clause, at: Int) -> Exception? {
  next = clause.at(at + 1).key
  is_plain = match clause.at(at).key {
    "except" | "excepting" | "excepted" | "excluding" | "barring" => true
    "exception" | "exceptions" => next is "of" | "being" | "was" | "were" | ":"
      or clause.at(at - 1).key is "one" | "two" | "only" | "sole"
    "apart" | "aside" => next == "from"
    "other" => next == "than"
    // Each of these is one piece if a volunteer has taught it as a phrase.
    "except for" | "apart from" | "aside from" | "other than" | "with the exception of" => true
    "not" => next is "counting" | "including"
    "but" | "save" | "besides" | "bar" | "minus" => return loose_exception_at(clause, at)
    else => false
  }

  if is_plain { Exception { at, names: names_after(clause, at) } } else { none }
}

// Tells "all but Wu voted against" from "all were present but Wu voted against".
fn loose_exception_at(clause: Clause, at: Int) -> Exception? {
  names = names_after(clause, at)
  if names is none and clause.at(at + 1).count() is none { return none }
  if clause.at(at + 1).key is "not" | "for" { return Exception { at, names } }

  between = clause.pieces[try clause.pieces[..at].find_last_where(stands_for_all)..at]
  (before, after) = (clause.at(at - 1), clause.at((names?.last else at + 1) + 1))
  is_in_subject = (before.key != "," or after.key == ",")
    and (not between.any(ends_subject) or between.any(piece => piece.key == "who"))
  has_no_verb = after.kind == :mark and (before.key, after.key) != (",", ",")
  if is_in_subject or has_no_verb { Exception { at, names } } else { none }
}

// Any verb does, but not the "present" of "all members present".
fn ends_subject(piece: Piece) -> Bool {
  if piece.cue() is some(cue) { return cue != :present }
  piece.key != "all" and (is_helping_word(piece) or piece.key.ends_with("ed"))
}

fn names_after(clause: Clause, at: Int) -> NameList? {
  trailing_list(clause, clause.skip(at, 1, piece => links_to_names.has(piece.key)))
}

const links_to_names: List<Text> = [
  "for", "of", "from", "than", "not", "counting", "including", "being", "was", "were", "following",
  "the", "these", "members", "councilors", "councillors", ":",
]
