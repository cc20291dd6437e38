// Finds who else did what a phrase's subject did, as in "Wu left, followed by Tsai".
import ../text/tokens { starts_with_digit }
import ./exceptions { is_excepted }
import ./pieces { Clause, Piece, Who }
import ./subjects { NameList, Subject, is_object, trailing_list }
import ./words { is_helping_word, is_party_office }

// Adds those who plainly did the same as `subject`. A group is added as someone unnamed.
pub fn with_companions(clause: Clause, verb: Int, subject: Subject) -> Subject {
  var whole = linked_subject(clause, verb) else subject, from = verb
  while companions_after(clause, verb, from) is some(list) {
    whole.people += if clause.at(list.first).is_name() { list.people(clause) } else { [:someone] }
    from = list.last
  }

  whole
}

// Finds "Wu, along with Tsai, left" and "Followed by Tsai, Wu left".
fn linked_subject(clause: Clause, verb: Int) -> Subject? {
  last = clause.skip(verb, -1, piece => piece.key == "," or is_helping_word(piece))
  if not clause.at(last).is_name() { return none }

  start = clause.skip(last, -1, piece => piece.is_name() or is_linking_word(piece)) + 1
  list = NameList { first: clause.skip(start - 1, 1, piece => not piece.is_name()), last }
  if (start > 0 and is_object(clause, list)) or is_excepted(clause, list.first) { return none }

  is_linked = any at in start..last {
    ends_link(clause, at)
      or (clause.at(at).key == "with"
        and clause.at(at - 1).is_name()
        and clause.at(verb).cue() == :left)
  }

  if is_linked { Subject { people: list.people(clause), footing: :clear } } else { none }
}

fn is_linking_word(piece: Piece) -> Bool {
  piece.key is "," | "and" | "as" | "well" | "together" | "along" | "with" | "followed"
    | "accompanied" | "by"
}

fn companions_after(clause: Clause, verb: Int, from: Int) -> NameList? {
  var first = from + 1
  while first < clause.pieces.size
      and not (may_be_members(clause, first) or is_event(clause.at(first))) {
    first += 1
  }

  if is_event(clause.at(first)) or first >= clause.pieces.size { return none }

  only_first = NameList { first, last: first }
  list = if clause.at(first).is_name() { try trailing_list(clause, first) } else { only_first }
  link = clause.skip(first, -1, is_determiner)
  next = clause.at(clause.skip(list.last, 1, says_when))
  has_ended = next.kind == :mark or next.key is "and" | "before" | "after" | "during" | "to"

  // In "followed by Tsai and Lin took the chair", only Tsai is sure.
  if ends_link(clause, link) {
    return if has_ended { list } else { only_first }
  }

  // These aren't "left after a word with Tsai", "left with Tsai presiding" or "sided with Tsai".
  is_with = clause.at(link).key == "with"
    and clause.at(verb).choice() is none
    and (every at in from + 1..link { says_when(clause.at(at)) or says_where(clause.at(at)) })
    and (clause.at(link - 1).key != "," or next.key == "")
  if is_with and has_ended { list } else { none }
}

// Whether this is the last word of a phrase such as "followed by" or "as did".
fn ends_link(clause: Clause, at: Int) -> Bool {
  before =
    clause.skip(at, -1, piece => piece.key.ends_with("ly") or piece.key is "soon" | "later" | "out")
  is_link = match clause.at(at).key {
    "by" => clause.at(before).key is "followed" | "accompanied" | "joined"
    "with" => clause.at(before).key is "together" | "along"
    "did" | "was" | "were" | "had" => clause.at(before).key is "as" | "so"
    "as" => clause.at(before).key == "well"
    else => false
  }

  is_link and clause.at(before - 1).key != "not"
}

fn is_event(piece: Piece) -> Bool {
  piece.key == "voted"
    or (piece.cue() is not none and piece.key != "for" and not piece.is_question())
}

// A capitalized word that stands alone, as in "followed by Tsay", may be a name that's misspelled.
fn may_be_members(clause: Clause, at: Int) -> Bool {
  piece = clause.at(at)
  is_alone = clause.at(at - 1).key is "by" | "with" | "did" and clause.at(at + 1).kind == :mark
  is_party_of_next = clause.at(at + 1).is_name()
  piece.is_name()
    or (is_crowd(piece) and not is_party_of_next)
    or (piece.kind == :proper and is_alone)
}

// These may be members, though none is named.
fn is_crowd(piece: Piece) -> Bool {
  piece.is_group or piece.key is "others" | "colleagues" | "allies"
}

fn is_determiner(piece: Piece) -> Bool {
  piece.kind is :count(_) | :proper
    or piece.key is "the" | "a" | "an" | "his" | "her" | "their" | "both" | "several" | "some"
      | "other" | "most" | "rest" | "of" | "ruling" | "opposition" | "whole" | "entire"
}

// The last few are the pieces of "a.m." and "p.m.".
fn says_when(piece: Piece) -> Bool {
  starts_with_digit(piece.key)
    or piece.key is "at" | "noon" | "early" | "in" | "protest" | "a" | "p" | "m" | "."
}

fn says_where(piece: Piece) -> Bool {
  piece.key is "," | "of" | "the" | "chamber" | "hall" | "room" | "meeting" | "session"
}

// Returns whoever is named from `start` on, and may have gone too. Someone with a verb of their own
// hasn't, and an official commonly leaves after answering a member.
pub fn possible_companions(clause: Clause, start: Int, is_after_official: Bool) -> List<Who> {
  var people = List<Who>()
  for at in start..clause.pieces.size {
    (previous, piece) = (clause.at(at - 1), clause.at(at))
    if piece.is_outcome() { break }

    next = clause.at(clause.skip(at, 1, is_helping_word))
    if piece.who() is some(:someone) or is_crowd(piece) {
      if next.key is "followed" | "did" | "went" | "too" { people.push(:someone) }
    } else if piece.who() is some(who) and who is not :outsider | :everyone {
      has_own_verb = next.cue() is some(:speech | :moved)
        or next.key is "spoke" | "speaking" | "stayed"
        or clause.at(at + 1).key == "remained"
        or (next.key == "'" and clause.at(at + 3).is_question())
      is_answered =
        is_after_official and (next.key == "'" or previous.key is "from" | "to" | "answering")
      if not has_own_verb and not is_answered { people.push(who) }
    }
  }

  people
}

// Whether a caucus, a party or the opposition is among those that the phrase is about.
pub fn is_about_a_group(clause: Clause, verb: Int, subject: Subject?) -> Bool {
  if clause.at(verb + 1).key == ":" { return clause.pieces[verb..].any(piece => piece.is_group) }
  any at in 0..verb {
    clause.at(at).is_group and group_is_subject(clause, at, verb, subject)
  }
}

fn group_is_subject(clause: Clause, group: Int, verb: Int, subject: Subject?) -> Bool {
  first = clause.skip(
    group,
    -1,
    piece => piece.is_group or (is_determiner(piece) and piece.key != "of"),
  ) + 1
  has_other_subject = subject is some(other) and other.footing != :unclear

  after = clause.pieces[group + 1..verb].filter(piece => not is_helping_word(piece))
  if after.is_empty() and not has_other_subject { return true }

  // "Most of the opposition protested and left" is about the group, but "Wu, of the opposition,
  // left" is not.
  is_part = clause.at(first - 2).key is "most" | "rest" | "half" | "some" | "all"
  if is_object(clause, NameList { first, last: group }) and not is_part {
    return clause.at(first - 1).key == "of" and not has_other_subject
  }

  if not has_other_subject { return true }
  if after.first() is some(next)
      and (next.is_name() or next.is_group or is_party_office(next.key)) {
    return false
  }

  // "The opposition and Wu left" is about both, but "The opposition objected and Wu left" is not.
  is_joined = after.all(piece => piece.is_name() or is_linking_word(piece))
    and after.any(piece => piece.key is "and" | "with")
  is_joined or not (after.last() is some(last) and last.is_name())
}
