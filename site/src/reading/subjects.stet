// Finds the people that a phrase such as "left" or "opposed" is about.
import ./exceptions { is_excepted }
import ./pieces { Clause, Piece, Who }
import ./reasons { is_entry, label_before, reason_end }
import ./words { is_helping_word }

// A `labeled` list follows a colon, and so is meant to be complete. With an `unclear` one, the
// phrase may not be about these people at all.
pub type Footing = labeled | clear | unclear

pub data Subject { people: List<Who>, footing: Footing }

// The pieces from `first` to `last` are names, and the commas and "and"s between them.
pub data NameList { first: Int, last: Int }

pub fn NameList.people(self, clause: Clause) -> List<Who> {
  clause.pieces[@first..=@last].filter_map(piece => piece.who())
}

const words_after_verb: List<Text> = [
  "at", "before", "after", "during", "early", "late", "earlier", "later", "shortly", "briefly",
  "again", "in", "on", "from", "with", "without", "when", "while", "because", "and", "but", "was",
  "were", "by", "vote", "votes", "followed", "accompanied", "together", "along", "over",
]

pub fn find_subject(clause: Clause, at: Int) -> Subject? {
  if colon_after(clause, at) is some(colon) {
    return subject_of(clause, past_reasons(clause, try list_from(clause, colon + 1)), :labeled)
  }

  // A phrase such as "absence of" comes before its names.
  if clause.at(at).key.ends_with(" of") {
    return subject_of(clause, try list_from(clause, at + 1), :clear)
  }

  before = subject_before(clause, at)
  if before is some(subject) and subject.people != [:someone] { return subject }
  if subject_after(clause, at) is some(subject) { return subject }
  if before is none { distant_subject(clause, at) } else { before }
}

// One word may have another sense when it has an object, as in "left a note" or "opposed the fee".
pub fn has_other_object(clause: Clause, at: Int) -> Bool {
  next = clause.at(at + 1)
  is_whole_phrase = clause.at(at).key.has(' ') and next.key != "of"
  if is_whole_phrase or colon_after(clause, at) is not none { return false }
  if clause.at(at).cue() == :left and next.key == "to" { return false }
  if next.kind is :mark | :cue(_) or words_after_verb.has(next.key) { return false }

  object = clause.at(clause.skip(at, 1, piece => piece.key is "of" | "the" | "this"))
  not (object.is_question()
    or object.key is "it" | "meeting" | "session" | "hall" | "chamber" | "room")
}

// Finds the colon of "Ayes:", "Ayes (9):", "Absent with notice:" or "Absent for this vote:".
pub fn colon_after(clause: Clause, at: Int) -> Int? {
  has_for = clause.at(at).cue() is some(:present | :absent) and clause.at(at + 1).key == "for"
  next = clause.skip(
    if has_for { at + 1 } else { at },
    1,
    piece => piece.kind is :count(_) | :word or piece.is_question() or piece.key is "(" | ")",
  )
  if clause.at(next).key == ":" and next - at <= 4 { next } else { none }
}

// Every subject is made here, so no phrase is ever surely about someone who is excepted from it.
fn subject_of(clause: Clause, list: NameList, footing: Footing) -> Subject {
  is_left_out = is_excepted(clause, list.first) or is_excepted(clause, list.last)
  Subject { people: list.people(clause), footing: if is_left_out { :unclear } else { footing } }
}

fn subject_before(clause: Clause, at: Int) -> Subject? {
  is_ballot = clause.at(at).key.starts_with("blank")
  last = clause.skip(
    at,
    -1,
    piece => is_helping_word(piece)
      or piece.key is ":" | "-"
      or (is_ballot and piece.key is "cast" | "casting" | "a"),
  )
  list = try list_up_to(clause, last)
  if not is_object(clause, list) and not is_excepted(clause, list.first) {
    return subject_of(clause, list, :clear)
  }

  // In "After a remark by Lin, Wu left", the comma parts the object from the subject.
  names = clause.pieces[list.first..=list.last]
  if names.count(piece => piece.key == ",") == 1
      and names.find_where(piece => piece.key == ",") is some(comma) {
    return subject_of(clause, NameList { first: list.first + comma, last }, :clear)
  }

  subject_of(clause, list, :unclear)
}

// Whether the list belongs to the words before it, as in "a question from Wu" or "thanked Wu".
pub fn is_object(clause: Clause, list: NameList) -> Bool {
  (earlier, previous) = (clause.at(list.first - 2), clause.at(list.first - 1))
  if previous.key == "with" { return earlier.kind == :word and not earlier.is_vote_word() }
  previous.key is "by" | "of" | "to" | "from" | "for" | "on" | "at" | "in" | "except" | "nor"
    or (previous.kind == :word and previous.key.ends_with("ed"))
    or (previous.key == "but" and (earlier.key == "all" or earlier.is_name()))
}

// Finds the names in "Voting against were Lin and Wu" or "two against (Lin and Wu)".
fn subject_after(clause: Clause, at: Int) -> Subject? {
  link = clause.skip(
    at,
    1,
    piece => piece.is_question() or piece.is_vote_word() or piece.key is "of" | "the",
  )
  if clause.at(link).key is not "was" | "were" | "by" | "(" | "-" { return none }
  subject_of(clause, try list_from(clause, link + 1), :clear)
}

// In "Wu protested and left", the subject is at the start. It's clear if nobody else is named.
fn distant_subject(clause: Clause, at: Int) -> Subject? {
  link = clause.skip(at, -1, is_helping_word)
  if clause.at(link).key is "not" | "never" | "yet" or clause.at(link).count() is not none {
    return none
  }

  first = try clause.pieces[..at].find_where(piece => piece.is_name())
  last = try clause.pieces[..at].find_last_where(piece => piece.is_name())
  whole = NameList { first, last }
  is_clear = list_from(clause, first) == whole
    and not is_object(clause, whole)
    and clause.at(link).key is "and" | "but" | ","
  subject_of(clause, whole, if is_clear { :clear } else { :unclear })
}

fn is_separator(piece: Piece) -> Bool { piece.key is "," | ";" | "and" | "the" }

// Finds the list that ends a phrase, without the subject of what comes next. That's "all members"
// in "apart from Wu, all members voted", and Lin in "except Wu, and Lin presided".
pub fn trailing_list(clause: Clause, from: Int) -> NameList? {
  list = try list_from(clause, from)
  names = clause.pieces[list.first..=list.last]
  var size = names.find_where(piece => piece.who() == :everyone) else names.size
  if names.find_where(piece => piece.key == ",") is some(comma)
      and names.get(comma + 1)?.key == "and"
      and clause.at(list.last + 1).kind != :mark {
    size = min(size, comma)
  }

  last = try names[..size].find_last_where(piece => piece.is_name())
  NameList { first: list.first, last: list.first + last }
}

fn list_from(clause: Clause, from: Int) -> NameList? {
  first =
    clause.skip(from - 1, 1, piece => piece.count() is not none or piece.key is "the" | "(" | "-")
  if not clause.at(first).is_name() or clause.at(first + 1).key == "'" { return none }

  var last = first
  loop {
    next = clause.skip(last, 1, is_separator)
    has_ended = last > first and clause.at(last - 1).key == "and" and clause.at(last + 1).key == ","
    if has_ended or not clause.at(next).is_name() { return NameList { first, last } }
    last = next
  }
}

fn past_reasons(clause: Clause, list: NameList) -> NameList {
  label = label_before(clause, list.first) else return list
  var last = list.last
  while is_entry(clause, last, label) {
    next = clause.skip(reason_end(clause, last) - 1, 1, is_separator)
    if not is_separator(clause.at(next - 1)) or not is_entry(clause, next, label) { break }
    last = next
  }

  NameList { ..list, last }
}

fn list_up_to(clause: Clause, last: Int) -> NameList? {
  if not clause.at(last).is_name() { return none }

  var first = last
  loop {
    previous = clause.skip(first, -1, is_separator)
    if not clause.at(previous).is_name() { return NameList { first, last } }
    first = previous
  }
}
