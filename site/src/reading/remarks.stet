// Finds where each remark and each mention lies. speech.stet says what they are, and how they
// differ.
import ./clauses { resumes_action }
import ./debate { is_debating, is_speaking }
import ./pieces { Clause, Piece }
import ./speech { opens_talk }
import ./words {
  is_adverb, is_committee, is_party_office, is_verb_form, looks_like_verb, opens_content,
}

// Sets the voice of the pieces in each remark.
pub fn mark_remarks(take clause: Clause) -> Clause {
  var verb = 0
  while verb < clause.pieces.size {
    if not opens_remark(clause, verb) {
      verb += 1
      continue
    }

    end = remark_end(clause, verb)
    for at in verb + 1..end { clause.pieces[at].voice = :remark }
    if resumes_action(clause, end) and has_other_actor(clause, verb, end) {
      for at in end..clause.skip(end, 1, piece => not may_end_topic(piece) or piece.key == "then") {
        clause.pieces[at].voice = :either
      }
    }

    verb = end
  }

  clause
}

// Sets `is_mention` on each phrase about who is there that's a part of what was said in debate.
pub fn mark_mentions(edit clause: Clause) {
  for at in 0..clause.pieces.size {
    if clause.at(at).cue()?.topic == :attendance and is_mentioned(clause, at) {
      clause.pieces[at].is_mention = true
    }
  }
}

// Finds the last words of "inquired whether Wu was present" and "criticized the absence of Wu".
fn is_mentioned(clause: Clause, phrase: Int) -> Bool {
  var is_opened = clause.at(phrase).key.ends_with(" of") and clause.at(phrase - 2).key != "in"
  for at in reverse 0..phrase {
    if is_debating(clause, at) { return is_opened }

    piece = clause.at(at)
    is_among_names = clause.at(at - 1).is_name() and clause.at(at + 1).is_name()
    if piece.key is "," | "and" | "but" | "then" | "before" | "after" and not is_among_names {
      break
    }

    is_opened = is_opened
      or opens_content(piece)
      or (piece.key is "out" | "about" | "concern" and clause.at(at + 1).is_name())
  }

  false
}

// In "Lin said that Wu objected and voted against", either may have voted.
fn has_other_actor(clause: Clause, verb: Int, end: Int) -> Bool {
  any at in verb + 1..end {
    piece = clause.at(at)
    next = clause.at(at + 1)
    (piece.names_a_member_or_party() or piece.is_group)
      and (is_verb_or_event(next) or is_adverb(next))
  }
}

fn opens_remark(clause: Clause, verb: Int) -> Bool {
  if opens_talk(clause.at(verb)) { return true }
  if clause.at(verb).kind is not :word | :proper { return false }
  if clause.at(verb).key == "according" { return clause.at(verb + 2).names_a_member() }
  if is_added_remark(clause, verb) or states_that(clause, verb) { return true }
  if not is_speaking(clause, verb) { return false }

  // These rule out "the motion suggested by Lin" and "the motion that Lin criticized".
  speaker = speaker_before(clause, verb)
  if has_content(clause, verb) { return not is_committee(clause.at(speaker)) }
  lead = clause.at(clause.skip(speaker, -1, piece => piece.is_name()))
  is_person =
    clause.at(speaker).is_name() or clause.at(speaker).is_group or clause.at(speaker).key == ")"
  is_person
    and clause.at(verb + 1).key != "by"
    and not lead.is_question()
    and lead.key is not "that" | "which"
}

// Returns the place of the last word of the verb's subject. That's Lin in "Lin rose and spoke".
fn speaker_before(clause: Clause, verb: Int) -> Int {
  at = clause.skip(
    verb,
    -1,
    piece => is_adverb(piece)
      or is_party_office(piece.key)
      or piece.key is "," | "who" | "had" | "further",
  )
  if clause.at(at).key is "and" | "but" {
    return clause.pieces[..at].find_where(piece => piece.is_name() or piece.is_group) else at
  }

  // This is "Lin, the mover, spoke".
  name = clause.skip(at, -1, piece => piece.key != ",") - 1
  if clause.at(at + 1).key == "," and clause.at(name).names_a_member() { name } else { at }
}

// Whether "that" or "whether" follows the verb at once, or after "out" or "the council".
fn has_content(clause: Clause, verb: Int) -> Bool {
  has_hearer = clause.at(verb).key is "told" | "reminded" | "informed" | "assured"
    or clause.at(verb - 1).key == "was"
  next = clause.skip(
    verb,
    1,
    piece => piece.key == "out"
      or (has_hearer and not opens_content(piece) and not may_end_topic(piece)),
  )
  opens_content(clause.at(next))
}

// Finds "Lin stated that" and "Lin claimed that", whatever the verb, unless it's one by which a
// result is given out.
pub fn states_that(clause: Clause, verb: Int) -> Bool {
  word = clause.at(verb).key
  if not (looks_like_verb(word) or word == "told") or not has_content(clause, verb) { return false }

  speaker = clause.at(speaker_before(clause, verb))
  word is not "announced" | "declared" | "confirmed" | "reported" | "ruled" | "voted"
    and (speaker.names_a_member_or_party() or speaker.is_group or speaker.key is "he" | "she" | ")")
}

// Finds "Lin objected, saying that" and "Lin presented figures showing that".
fn is_added_remark(clause: Clause, verb: Int) -> Bool {
  clause.at(verb).key is "saying" | "arguing" | "noting" | "pointing" | "stating" | "claiming"
      | "adding" | "explaining" | "recalling" | "showing"
    and (clause.at(verb - 1).key is "" | ","
      or clause.pieces[..verb].any(piece => piece.key == "presented"))
    and (clause.at(verb).key == "saying" or has_content(clause, verb))
    and clause.pieces.any(piece => piece.names_a_member_or_party() or piece.is_group)
}

// A topic, as in "criticized the plan", ends at the next comma or "and". Once there's a report, as
// after "that", it runs on until the speaker does something else.
fn remark_end(clause: Clause, verb: Int) -> Int {
  is_talk = opens_talk(clause.at(verb))
  var is_report = clause.at(verb).key == "according"
    or (clause.at(verb).key, clause.at(verb + 2).key) == ("pointed", ",")
  var is_relative = false
  for at in verb + 1..clause.pieces.size {
    piece = clause.at(at)
    if resumes_action(clause, at) or piece.key == ";" { return at }
    if is_talk { continue }

    if may_end_topic(piece) and not is_among_names(clause, at) {
      has_ended = if is_report {
        returns_to_minutes(clause, verb, at)
      } else {
        not goes_on(clause, verb, at, is_relative)
      }

      if has_ended { return at }
    }

    is_report = is_report or opens_report(clause, verb, at)
    is_relative = is_relative or piece.key is "which" | "who" | "that" | "because" | "since"
  }

  clause.pieces.size
}

fn may_end_topic(piece: Piece) -> Bool {
  piece.key is "," | "and" | "but" | "then" | "before" | "after" | "while" | "whereupon"
}

fn is_verb_or_event(piece: Piece) -> Bool {
  is_verb_form(piece) or (piece.cue() is not none and not piece.is_question())
}

fn is_among_names(clause: Clause, joint: Int) -> Bool {
  clause.at(joint).key is "," | "and"
    and (clause.at(joint - 1).is_name() or clause.at(joint - 1).key == ")")
    and clause.at(joint + 1).is_name()
}

// A topic that has come to tell of a vote or a result is a report too.
fn opens_report(clause: Clause, verb: Int, at: Int) -> Bool {
  (previous, piece) = (clause.at(at - 1), clause.at(at))
  if piece.key == "that" {
    return at == verb + 1
      or previous.is_name()
      or previous.key is "out" | "concern" | "concerns" | "order"
      or previous.key.ends_with("ing")
  }

  opens_content(piece)
    or piece.key is ":" | "\"" | "“" | "voted" | "saying"
    or piece.is_outcome()
    or piece.is_tally()
    or piece.choice() is some(:abstain | :no_vote)
}

// Whether a topic goes on past this joint, as in "Wu, who", "and the plan that" or "which was
// amended and passed".
fn goes_on(clause: Clause, verb: Int, joint: Int, is_relative: Bool) -> Bool {
  next = clause.at(joint + 1)
  if next.key == "which" {
    return clause.at(joint).key == "," and not gives_result(clause, verb, joint)
  }

  if next.key is "who" | "because" | "since" | "\"" | "“" or is_added_remark(clause, joint + 1) {
    return true
  }

  if is_relative and is_verb_or_event(next) { return true }

  after_noun = clause.skip(
    joint,
    1,
    piece => piece.key != "that" and piece.kind != :mark and not is_verb_or_event(piece),
  )
  is_ground = clause.at(after_noun).key == "for" and clause.at(after_noun + 1).key.ends_with("ing")
  clause.at(joint).key == "and" and (clause.at(after_noun).key == "that" or is_ground)
}

// Finds "the motion, which passed 4-1" and "suggested a trial, which failed". There's none in "the
// old motion, which passed", "which passed in 2019" or "which was rejected by residents".
fn gives_result(clause: Clause, verb: Int, comma: Int) -> Bool {
  noun = clause.skip(comma, -1, piece => piece.count() is not none)
  is_pending = clause.at(verb).key is "suggested" | "recommended" | "called"
    or (clause.at(noun).is_question()
      and (noun < comma - 1 or clause.at(noun - 1).key is "the" | "this" | "s"))
  outcome = clause.skip(comma, 1, piece => not piece.is_outcome() and piece.key != ",")
  next = clause.at(clause.skip(outcome, 1, piece => piece.is_tally()))
  is_counted = next.key is "by" | "with" | "on"
    and clause.pieces[outcome..].first_items(7)
      .any(piece => piece.is_tally() or piece.is_vote_word() or piece.choice() is not none)
  is_pending
    and clause.at(outcome).is_outcome()
    and (next.kind is :mark | :cue(:consent) or is_counted)
    and not clause.pieces[comma..].any(
      piece => piece.key.size == 4 and piece.key.to_int() is not none
    )
}

// Finds the comma of "After Lin pointed out that fares were high, the motion passed", of "Wu,
// saying that it was unfair, voted against" and of "…, and Wu moved an amendment".
fn returns_to_minutes(clause: Clause, verb: Int, joint: Int) -> Bool {
  if clause.at(joint).key != "," { return false }

  next = clause.at(joint + 1)
  if next.key == "and" {
    return clause.at(joint + 2).is_name() and clause.at(joint + 3).cue() == :moved
  }

  if clause.at(verb - 1).key == "who"
      or (clause.at(verb).key.ends_with("ing") and clause.at(verb - 2).is_name()) {
    return is_verb_or_event(next)
  }

  lead = clause.at(
    clause.skip(
      speaker_before(clause, verb),
      -1,
      piece => piece.is_name() or piece.key is "the" | "and",
    )
  )
  subject = clause.at(clause.skip(joint, 1, piece => piece.key == "the"))
  if clause.at(joint - 1).key.to_int() is not none { return false }
  if verb == 0 { return next.is_name() and clause.at(verb).key != "according" }
  lead.key is "after" | "when" | "although" | "though" | "while" | "once"
    and (subject.is_question() or subject.key is "it" | "council")
}
