// Finds debate, and the everyday business of a meeting, which say nothing of where a member is and
// so aren't underlined. Its words are in no list, so that they also reach a volunteer who has saved
// their own. What's said in debate is for speech.stet.
import ./pieces { Clause, Piece }
import ./promises { find_promises }
import ./words {
  is_adverb, is_article, is_clock_time, is_council, is_helping_word, is_modal, is_party_office,
  is_preposition, looks_like_verb, opens_content,
}

// Finds "Wu thanked the staff", and not "Wu thanked the staff and went home".
pub fn is_only_debate(clause: Clause) -> Bool {
  if lists_backers(clause) { return true }
  has_debater(clause) and not has_other_deed(clause) and every at, piece in clause.pieces {
    not piece.names_a_member_or_party() or has_part_in_debate(clause, at)
  }
}

pub fn has_debater(clause: Clause) -> Bool {
  any at, piece in clause.pieces {
    answers_a_member(clause, at)
      or (piece.who() is not (none | some(:outsider))
        and (speaks(clause, at) or is_agent(clause, at)))
  }
}

// Finds "Co-signers: Chen, Wu", or its label alone.
pub fn lists_backers(clause: Clause) -> Bool {
  colon = clause.pieces.find_where(piece => piece.key == ":") else return false
  clause.pieces[..colon].any(is_for_backers)
    and clause.pieces.all(
      piece => piece.kind is not :word | :cue(_)
        or piece.is_question()
        or is_for_backers(piece)
        or piece.key is "and" | "the" | "of" | "by" | "s" | "no ." | "were" | "are" | "others"
    )
}

fn is_for_backers(piece: Piece) -> Bool {
  piece.last_word().trim_suffix("s") is "proposer" | "sponsor" | "cosponsor" | "cosigner"
    | "seconder" | "seconded"
}

// Whether this is the verb of some debate.
pub fn is_debating(clause: Clause, at: Int) -> Bool {
  next = clause.at(at + 1).key
  match clause.at(at).key {
    "spoke" | "thanked" | "questioned" | "presented" | "seconded" | "suggested" | "commented"
      | "criticized" | "criticised" | "recommended" | "inquired" | "interpellated" => true
    "pointed" => next == "out"
    "called" => next == "for" or calls_to_order(clause, at)
    "expressed" =>
      clause.pieces[at..].first_items(4).any(piece => piece.key is "concern" | "concerns")
    "raised" => any noun in at + 1..at + 4 {
      clause.at(noun).key is "point" | "points"
        and (clause.at(noun + 1).key, clause.at(noun + 2).key) == ("of", "order")
    }
    "put" => puts_to_vote(clause, at)
    else => answers_a_member(clause, at)
  }
}

// Whether this verb of debate has a topic. What's seconded, presented or put is the business
// itself.
pub fn is_speaking(clause: Clause, at: Int) -> Bool {
  word = clause.at(at).key
  is_debating(clause, at)
    and word is not "seconded" | "presented" | "put"
    and (word != "called" or (clause.at(at + 1).key == "for" and not calls_for_vote(clause, at)))
}

fn calls_for_vote(clause: Clause, verb: Int) -> Bool {
  clause.pieces[verb..].first_items(5)
    .any(piece => piece.is_vote_word() or piece.key is "roll" | "rollcall")
}

// A member may be called to order too, and that's no debate.
fn calls_to_order(clause: Clause, verb: Int) -> Bool {
  link = clause.skip(verb, 1, piece => piece.key != "to" and not piece.is_name())
  (clause.at(link).key, clause.at(link + 1).key) == ("to", "order")
    and clause.pieces[..link].any(
      piece => is_council(piece) or piece.key.ends_with("meeting") or piece.key.ends_with("session")
    )
}

fn puts_to_vote(clause: Clause, verb: Int) -> Bool {
  end = clause.skip(verb, 1, piece => piece.key is not "and" | "but" | "prior")
  any link in verb + 1..end {
    clause.at(link).key == "to"
      and clause.pieces[link..end].first_items(5).any(piece => piece.key.ends_with("vote"))
  }
}

// Finds "answered Wu", "answered questions from Wu" and "replied to her", whoever did so.
fn answers_a_member(clause: Clause, verb: Int) -> Bool {
  if clause.at(verb).key is not "answered" | "replied" { return false }
  object = clause.at(clause.skip(verb, 1, leads_to_asker))
  object.who() is not (none | some(:outsider)) or is_object_pronoun(object)
}

fn leads_to_asker(piece: Piece) -> Bool {
  piece.key is "to" | "a" | "the" | "question" | "questions" | "from" | "by" | "of"
    or is_adverb(piece)
}

fn is_object_pronoun(piece: Piece) -> Bool { piece.key is "him" | "her" | "them" }

fn is_in_list(piece: Piece) -> Bool { piece.is_name() or piece.key is "," | "and" | "the" }

fn speaks(clause: Clause, name: Int) -> Bool {
  verb = clause.skip(
    name,
    1,
    piece => is_in_list(piece)
      or is_adverb(piece)
      or piece.is_group
      or piece.key == "of"
      or is_party_office(piece.key),
  )
  is_debating(clause, verb)
}

// Finds the name in "Seconded by Chen" and "The meeting was called to order by Lin".
fn is_agent(clause: Clause, name: Int) -> Bool {
  link = clause.skip(name, -1, is_in_list)
  clause.at(link).key == "by" and any verb in 0..link {
    clause.at(verb).key is "seconded" | "called" | "put" and is_debating(clause, verb)
  }
}

// A member may also be thanked, questioned or answered, or have their motion spoken of.
pub fn has_part_in_debate(clause: Clause, name: Int) -> Bool {
  lead = clause.skip(name, -1, piece => is_in_list(piece) or leads_to_asker(piece))
  if answers_a_member(clause, lead) { return true }
  if clause.at(name + 1).key == "'" { return clause.at(name + 3).is_question() }
  speaks(clause, name)
    or is_agent(clause, name)
    or is_debating(clause, clause.skip(name, -1, is_in_list))
}

fn has_other_deed(clause: Clause) -> Bool {
  not find_promises(clause).is_empty()
    or any at in 0..clause.pieces.size { is_other_deed(clause, at) }
}

// Finds the last words of "spoke and exited", "spoke before leaving" and "thanked Wu, who went".
fn is_other_deed(clause: Clause, at: Int) -> Bool {
  piece = clause.at(at)
  if is_debating(clause, at) or is_adverb(piece) or piece.is_name() { return false }
  if is_way_out(clause, at) or is_criticized_deed(clause, at) { return true }

  lead_at = clause.skip(
    at,
    -1,
    other => is_adverb(other) or is_clock_time(other) or other.key is "at" | "once",
  )
  lead = clause.at(lead_at)
  is_participle = lead.key is "" | "before" | "after" | "while" | "without" | "upon" | ","
    and piece.key.ends_with("ing")
    and piece.key is not "during" | "regarding" | "following" | "asking"
  is_finite = looks_like_verb(piece.first_word())
    or is_helping_word(piece)
    or is_modal(piece)
    or (lead.key is "he" | "she" and piece.kind == :word)
  is_joined = lead.key is "," | "-" | "." | "and" | "but" | "who" or clause.at(at - 1).key == "then"
  (is_participle or (is_finite and (lead.is_name() or is_joined)))
    and not is_officials(clause, lead_at)
}

// Finds "on his way out", "by walking out" and "before her departure".
fn is_way_out(clause: Clause, at: Int) -> Bool {
  match (clause.at(at - 1).key, clause.at(at).key, clause.at(at + 1).key) {
    (_, "way", "out") | ("by", "walking", "out") | ("by" | "to", "leaving" | "exiting", _) => true
    ("his" | "her" | "their", "departure" | "exit", _) => true
    else => false
  }
}

// Finds the deed in "criticized Tsai for walking out", "for not staying" and "for her early exit".
// There's none in "for the delay" or "for the parking fees".
fn is_criticized_deed(clause: Clause, at: Int) -> Bool {
  word = clause.at(at).first_word()
  is_leaving = word.trim_suffix("s") is "walkout" | "departure" | "exit" | "absence" | "boycott"
  if not is_leaving and not word.ends_with("ing") { return false }

  link = clause.skip(at, -1, piece => piece.key != "for")
  if not any verb in 0..link { clause.at(verb).key is "criticized" | "criticised" } { return false }
  if is_leaving { return true }

  start = clause.skip(at, -1, piece => piece.key is not "for" | "and" | "or" | ",") + 1
  word is not "nothing" | "something" | "anything" | "everything" | "during" | "regarding"
    and not clause.pieces[start..at].any(piece => is_article(piece) or is_preposition(piece))
}

// Whether the deed after `lead` is an official's, as in "pointed out that the Mayor had promised
// it" and "The Mayor answered Wu and promised a review". One that's done to "him" may be to a
// member.
fn is_officials(clause: Clause, lead: Int) -> Bool {
  if lead < 0
      or clause.pieces[lead..].any(piece => is_object_pronoun(piece) or piece.key == "both") {
    return false
  }

  if clause.at(lead).who() is some(who) {
    return who == :outsider
      and opens_content(clause.at(clause.skip(lead, -1, piece => piece.key == "the")))
  }

  verb = clause.skip(lead + 1, -1, piece => piece.key is not "answered" | "replied" | "who")
  answers_a_member(clause, verb)
    and clause.at(clause.skip(verb, -1, is_adverb)).who() == :outsider
    and not any at in verb..lead { clause.at(at).is_name() and speaks(clause, at) }
}

// "Replied" reports speech, but there's none in "Wu replied to Lin and exited".
pub fn is_reply_and_deed(clause: Clause, verb: Int) -> Bool {
  answers_a_member(clause, verb)
    and not clause.pieces[verb..].any(piece => piece.key is "that" | "saying" | ":" | "\"" | "“")
    and has_other_deed(clause)
}
