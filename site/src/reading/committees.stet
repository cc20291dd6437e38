// Tells a committee's vote from the council's own. One sentence may give both.
import ./pieces { Clause, Piece }
import ./words { is_article, is_committee, is_council, is_helping_word, is_preposition }

// The pieces from `start` up to `end` go with one `verb`, such as "approved" or "voted".
type Part { start: Int, verb: Int, end: Int }

// Sets `is_committees` on the pieces that tell of a committee's vote.
pub fn mark_committee_votes(take pieces: List<Piece>) -> List<Piece> {
  if not pieces.any(is_committee) { return pieces }

  sentence = Clause { pieces }
  var previous: Part? = none
  for part in split_parts(sentence) {
    is_theirs = not is_by_council(sentence, part)
      and (is_by_committee(sentence, part)
        or is_in_committee(sentence, part)
        or (previous is some(earlier) and carries_on(sentence, earlier, part)))
    previous = if is_theirs { part } else { none }
    if not is_theirs { continue }

    // The council may yet decide the question that opens "Motion 2, approved in committee, passed".
    first = if part.start > 0 { part.start } else { sentence.skip(-1, 1, only_names_a_question) }
    for at in min(first, part.verb)..part.end { pieces[at].is_committees = true }
  }

  pieces
}

fn only_names_a_question(piece: Piece) -> Bool {
  piece.cue()?.topic is none | some(:business) and not piece.is_tally() and not is_committee(piece)
}

fn is_contrast(piece: Piece) -> Bool { piece.key is ";" | "but" | "although" | "though" }

fn may_part_verbs(piece: Piece) -> Bool {
  is_contrast(piece) or piece.key is "," | "and" | "after" | "before" | "while" | "having" | "where"
}

fn is_auxiliary(piece: Piece) -> Bool { is_helping_word(piece) or piece.key.ends_with("ly") }

fn split_parts(sentence: Clause) -> List<Part> {
  var parts = List<Part>()
  for verb in 0..sentence.pieces.size {
    last = parts.last()?.verb
    if not is_verb_of_part(sentence, last else -1, verb) { continue }

    start = if last is some(earlier) { start_of_part(sentence, earlier, verb) } else { 0 }
    if edit parts.last() is some(part) { part.end = start }
    parts.push(Part { start, verb, end: sentence.pieces.size })
  }

  parts
}

// `last` is the verb before this place, or -1.
fn is_verb_of_part(sentence: Clause, last: Int, at: Int) -> Bool {
  (previous, piece) = (sentence.at(at - 1), sentence.at(at))
  if piece.is_outcome() { return previous.key != "be" }
  if piece.cue() == :moved { return previous.is_name() }
  if piece.is_tally() {
    return previous.key is "was" | ":" and not sentence.at(at + 1).is_outcome()
  }

  if piece.key == "voted" { return true }

  // "The committee endorsed it by a vote of 2-1" has no phrase for its result.
  if piece.kind == :word and (piece.key.ends_with("ed") or piece.key is "did" | "gave" | "took") {
    return last < 0 and is_committee(sentence.at(sentence.skip(at, -1, is_auxiliary)))
  }

  // The "opposed" of "passed, with Wu opposed" goes with "passed".
  if not piece.is_plain_choice() { return false }
  lead = sentence.skip(at, -1, other => not is_contrast(other) and other.key is not "with" | "who")
  if lead > last { sentence.at(lead).key != "with" } else { last < 0 or previous.key == "and" }
}

// A verb's part starts at the strongest joint between it and the `earlier` verb.
fn start_of_part(sentence: Clause, earlier: Int, verb: Int) -> Int {
  var joint: Int? = none, is_strong = false
  for at in earlier + 1..verb {
    piece = sentence.at(at)
    if is_contrast(piece) or (piece.key == "and" and sentence.at(at - 1).key == ",") {
      (joint, is_strong) = (at, true)
    } else if may_part_verbs(piece) and not is_strong {
      joint = at
    }
  }

  joint else max(earlier, sentence.skip(verb, -1, is_auxiliary)) + 1
}

// Finds "the council approved" and "approved by the council".
fn is_by_council(sentence: Clause, part: Part) -> Bool {
  subject = sentence.skip(part.verb, -1, is_auxiliary)
  for at in part.start..part.end {
    next = sentence.at(at + 1)
    if not is_council(sentence.at(at)) or is_committee(next) or next.key is "'" | "chamber" {
      continue
    }

    lead = sentence.at(before_name(sentence, at))
    if lead.key is "by" | "in" or (at == subject and not is_preposition(lead)) { return true }
  }

  false
}

// Returns the place before "the Finance Committee", or before "a meeting of the committee".
fn before_name(sentence: Clause, last: Int) -> Int {
  var at = last - 1
  while is_in_name(sentence, at) { at -= 1 }
  if is_article(sentence.at(at)) { at -= 1 }

  is_of_it = sentence.at(at).key == "of"
    and sentence.at(at - 1).key is "meeting" | "session" | "members" | "majority" | "vote"
  if is_of_it { before_name(sentence, at - 1) } else { at }
}

fn is_in_name(sentence: Clause, at: Int) -> Bool {
  piece = sentence.at(at)
  is_boundary = is_article(piece)
    or is_preposition(piece)
    or may_part_verbs(piece)
    or piece.key is "which" | "that"
  piece.key == "'"
    or (piece.kind is :word | :proper and not is_boundary)
    or joins_proper_words(sentence, at)
}

fn joins_proper_words(sentence: Clause, at: Int) -> Bool {
  sentence.at(at).key is "and" | ","
    and sentence.at(at - 1).kind == :proper
    and sentence.at(at + 1).kind == :proper
}

// Returns the place after a name such as "Committee on Ways and Means".
fn after_name(sentence: Clause, committee: Int) -> Int {
  if sentence.at(committee + 1).key is not "on" | "for" { return committee + 1 }
  var at = committee + 2
  while sentence.at(at).kind == :proper or joins_proper_words(sentence, at) { at += 1 }

  at
}

// Finds "the committee met and approved it", and not "the committee's report was adopted".
fn is_by_committee(sentence: Clause, part: Part) -> Bool {
  committee = sentence.pieces[..part.verb].find_last_where(is_committee) else return false
  if is_members_vote(sentence, part) { return false }

  between = sentence.pieces[min(after_name(sentence, committee), part.verb)..part.verb]
  link = between.first_where(piece => piece.key != ",")?.key
  if link == "where" { return between.count(may_part_verbs) <= 2 }

  lead = sentence.at(before_name(sentence, committee))
  is_subject = lead.kind is :mark | :proper | :cue(:speech)
    or may_part_verbs(lead)
    or lead.key is "which" | "that" | "week" | "month" | "meeting" | "earlier" | "previously"
  if not has_object(sentence, part.verb) {
    return is_subject and is_own_result(sentence.at(committee), between, sentence.at(part.verb))
  }

  // With no object, "referred to the committee, which passed" would be about the referral.
  if link == "which" { return not has_new_subject(between[min(2, between.size)..]) }
  (is_subject or (between.all(is_auxiliary) and lead.key != "to")) and not has_new_subject(between)
}

// Finds "Committee Chair Wu voted against".
fn is_members_vote(sentence: Clause, part: Part) -> Bool {
  sentence.at(part.verb).key == "voted"
    and sentence.pieces[part.start..part.verb].any(piece => piece.who() is some(:member(_)))
    and not has_tally(sentence, part)
}

fn has_tally(sentence: Clause, part: Part) -> Bool {
  sentence.pieces[part.start..part.end].any(piece => piece.is_tally())
}

// A verb that's only a word, such as "voted", always counts as having one.
fn has_object(sentence: Clause, verb: Int) -> Bool {
  at = sentence.skip(verb, 1, piece => piece.is_tally())
  next = sentence.at(at)

  // "Passed the council" and "passed the third reading" have none.
  is_stage =
    sentence.pieces[at..].first_items(3).any(piece => is_council(piece) or piece.key == "reading")
  sentence.at(verb).kind == :word
    or next.is_question()
    or (next.is_name() and sentence.at(at + 1).key == "'")
    or ((is_article(next) or next.key is "it" | "them" | "both") and not is_stage)
}

// Whether someone else has become the subject since the committee was named.
fn has_new_subject(between: [Piece]) -> Bool {
  clause = Clause { pieces: between }
  joint = between.find_last_where(may_part_verbs) else return false
  next = clause.at(joint + 1)
  (next.is_name() and clause.at(joint + 2).key != ")")
    or next.key is "the" | "which"
    or any at in 0..between.size {
      is_council(between[at]) and not is_preposition(clause.at(before_name(clause, at)))
    }
}

// Reads a verb that has no object, after a committee that opens its clause.
fn is_own_result(committee: Piece, between: [Piece], verb: Piece) -> Bool {
  is_about_its_paper = committee.key.ends_with("report")
    or between.any(piece => piece.is_question() or piece.key is "report" | "recommendation")
  is_passive = between.any(piece => piece.key is "was" | "were" | "been")
  match between.last_where(piece => not is_auxiliary(piece))?.key {
    // These are "Committee: approved", "the committee's vote was 2-1" and "it met and approved".
    some(":") => not is_about_its_paper
    none | some("s") if verb.is_tally() => true
    none | some("and") => not is_about_its_paper and not is_passive
    else => is_reported(between)
  }
}

// Finds "reported that the proposal had passed".
fn is_reported(between: [Piece]) -> Bool {
  that = between.find_where(piece => piece.key == "that") else return false
  that > 0 and between[that - 1].key.ends_with("ed") and not between[that..].any(may_part_verbs)
}

// Finds "passed in committee", "approved by the committee" and "In committee, it passed".
fn is_in_committee(sentence: Clause, part: Part) -> Bool {
  for at in part.start..part.end {
    lead = setting_at(sentence, at) else continue
    if lead < part.verb {
      if opens_with_setting(sentence, lead) { return true }
    } else if ends_with_setting(sentence, part.verb, lead) {
      return true
    }
  }

  false
}

// Returns the place of the "in" or "by" before a committee, if it's the body itself that's meant.
fn setting_at(sentence: Clause, at: Int) -> Int? {
  if not is_committee(sentence.at(at)) { return none }
  next = sentence.at(at + 1)
  is_the_body = if next.key == "'" {
    sentence.pieces[at..].first_items(5).any(piece => piece.key is "meeting" | "session" | "vote")
  } else {
    not (next.is_name() or next.key is "room" | "version" or sentence.at(at).key.contains(" room"))
  }

  lead = before_name(sentence, at)
  is_setting = sentence.at(lead).key is "in" | "at" | "during" | "within" | "by" | "passed"
    or (sentence.at(lead - 1).key, sentence.at(lead).key) == ("out", "of")
  if is_setting and is_the_body { lead } else { none }
}

fn opens_with_setting(sentence: Clause, lead: Int) -> Bool {
  before = sentence.at(lead - 1)
  sentence.at(lead).key is "in" | "at" | "during" | "within"
    and (before.kind == :mark or may_part_verbs(before) or is_helping_word(before))
}

// In "passed after a debate in committee", it's only the debate that was there.
fn ends_with_setting(sentence: Clause, verb: Int, lead: Int) -> Bool {
  if sentence.at(lead).key == "by" and has_object(sentence, verb) { return false }
  sentence.at(lead - 1).key == ","
    or not any at in verb + 1..lead { starts_other_phrase(sentence.at(at)) }
}

fn starts_other_phrase(piece: Piece) -> Bool {
  piece.key is "after" | "before" | "following" | "as" | "to" | "despite" | "made" | "which"
      | "will"
    or (piece.key.ends_with("ed") and piece.choice() is none)
}

// Whether a part goes on with the committee's vote that the part before it told of.
fn carries_on(sentence: Clause, earlier: Part, part: Part) -> Bool {
  verb = sentence.at(part.verb)
  if verb.cue() == :moved or sentence.pieces[part.start..part.verb].any(is_council) { return false }
  if not verb.is_outcome() {
    has_second_tally = has_tally(sentence, earlier) and has_tally(sentence, part)
    return not has_second_tally and sentence.at(part.verb - 1).key != "and"
  }

  is_put_to_vote =
    sentence.at(earlier.verb).key == "voted" and sentence.at(earlier.verb + 1).key == "on"
  has_setting = any at in 0..earlier.verb {
    setting_at(sentence, at) is some(lead) and opens_with_setting(sentence, lead)
  }

  (is_put_to_vote or has_setting) and not is_contrast(sentence.at(part.start))
}
