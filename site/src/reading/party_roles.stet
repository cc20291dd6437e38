// Finds what each party's name is doing in a sentence. It may stand for all of its members as
// voters, be named without that, or only describe a member.
import ./exceptions { find_exceptions }
import ./lexicon { Lexicon }
import ./marking { has_article, has_noun, has_plural_noun }
import ./name_lists { picks_from }
import ./pieces { Clause, Piece, members_among }
import ./reading { Passage }
import ./statements { Finding }
import ./words { is_clock_time, is_helping_word, is_verb_form }

// Returns those that are plainly said to vote for, vote against or abstain, or that say so
// themselves.
pub fn voting_parties(passages: [Passage]) -> List<Piece> {
  var voters = List<Piece>()
  for passage in passages {
    for at, piece in passage.clause.pieces[..passage.quoted_at] {
      // A name that has brackets after it is in two passages.
      if piece.party() is none or voters.any(voter => voter.start == piece.start) { continue }
      if passage.findings.any(
        finding => gives_vote(passage, finding, at) or is_own_word(finding, piece)
      ) {
        voters.push(piece)
      }
    }
  }

  voters
}

fn is_own_word(finding: Finding, speaker: Piece) -> Bool {
  finding.statement is :hearsay(_, people) and speaker.kind is :name(who) and people.has(who)
}

fn gives_vote(passage: Passage, finding: Finding, at: Int) -> Bool {
  :vote(:named(choice, subject) | :dissent(:named(choice, subject))) =
    finding.statement else return false
  clause = passage.clause
  party = clause.at(at).party() else return false
  if choice == :no_vote or subject.footing == :unclear or not subject.people.has(:party(party)) {
    return false
  }

  // "The Hill Towns members opposed were Wu and Tsai" is about those two.
  if at < finding.at { return clause.at(finding.at + 1).key is not "was" | "were" }

  // "One against (Hill Towns)" is about one member, and an empty "Noes:" may run on into a
  // sentence.
  is_counted_in_part = clause.at(at - 1).key is "(" | "-" | "by"
    and passage.findings.any(
      other => other.at == finding.at
        and other.statement is :vote(:counted(_, count) | :dissent(:counted(_, count)))
        and count < party.members.size
    )
  next = clause.at(at + 1)
  not is_counted_in_part and (next.choice() is not none or not has_verb(clause, at))
}

// Returns those that could be given a vote. One that ends the sentence is only a heading if the
// `next` line picks out a member of it.
pub fn possible_voters(sentence: Clause, next: Str, lexicon: Lexicon) -> List<Piece> {
  whole_parties(sentence).filter(
    piece => not (sentence.pieces.last() == piece
      and piece.party() is some(party)
      and picks_from(party, next, lexicon))
  )
}

// Returns those that stand for all of their members.
fn whole_parties(sentence: Clause) -> List<Piece> {
  var wholes = List<Piece>(), parts = List<Int>()
  for at, piece in sentence.pieces {
    if piece.party() is none { continue }
    if not opens_whole(sentence, at) or shares_a_lead(sentence, at, parts) {
      parts.push(at)
    } else if closes_whole(sentence, at)
        and not shares_a_noun(sentence, at)
        and not describes_a_member(sentence, at)
        and not is_narrowed(sentence, at)
        and not has_exception(sentence, at) {
      wholes.push(piece)
    }
  }

  wholes
}

// Returns those that are named at all, in whole or in part, unless that's to describe a member.
pub fn named_parties(sentence: Clause) -> List<Piece> {
  var named = List<Piece>()
  for at, piece in sentence.pieces {
    is_description = sentence.at(at - 2).names_a_member()
      and sentence.at(at + 1).key != "and"
      and describes_a_member(sentence, at)
    if piece.party() is not none and not is_description { named.push(piece) }
  }

  named
}

fn may_join_parties(piece: Piece) -> Bool { piece.key is "," | "and" }

const leads: List<Text> = [
  "", ",", ";", ":", "(", "-", "\"", "“", "•", "*", ".", ")", "with", "and", "but", "while",
  "whereas", "although", "though", "however", "yet", "only", "that", "then", "later", "also",
  "when", "after", "because", "by", "was", "were", "as", "did",
]

// Almost any word may pick some members out, as in "rebel Hill Towns members" or "a councilor
// representing the Hill Towns caucus", so only those that are known not to will do.
fn opens_whole(sentence: Clause, at: Int) -> Bool {
  (previous, party) = (sentence.at(at - 1), sentence.at(at))

  // These end "On Motion 2" and "In the final vote".
  ends_a_setting = previous.is_question()
    or previous.is_vote_word()
    or (previous.count() is not none and sentence.at(at - 2).is_question())
  leads.has(previous.key)
    or (ends_a_setting and has_article(party))
    or (is_clock_time(previous) and previous.key.has(':'))
    or (previous.key == "both" and not has_plural_noun(party))
}

// Finds the second party in "some Harbor Alliance and Hill Towns members". `parts` are the places
// of the earlier ones that follow such a word.
fn shares_a_lead(sentence: Clause, at: Int, parts: [Int]) -> Bool {
  earlier = sentence.skip(at, -1, may_join_parties)
  if parts.has(earlier) and sentence.at(earlier - 1).key == "of" { return true }
  if has_article(sentence.at(at)) { return false }
  (parts.has(earlier) and not has_noun(sentence.at(earlier)))
    or (has_plural_noun(sentence.at(at))
      and sentence.at(earlier).kind is :proper | :name(:stranger(_)))
}

// Rules out "the caucus leader", "Hill Towns Councilor Wu" and "the Hill Towns members who".
fn closes_whole(sentence: Clause, at: Int) -> Bool {
  next = sentence.at(at + 1)
  match next.key {
    "" | "." | "," | ";" | ")" | "\"" | "”" | "and" | "along" | "together" => true
    "who" => false
    ":" | "-" => sentence.at(sentence.skip(at + 1, 1, is_helping_word)).choice() is not none
    "(" => not sentence.pieces[at + 1..sentence.skip(at, 1, piece => piece.key != ")")].any(
      piece => piece.is_name() or piece.count() is not none
    )
    else => (next.choice() is not none
        or next.cue() is some(:speech | :moved | :left | :arrived)
        or (next.kind == :word and (is_verb_form(next) or next.key == "spoke")))
      and not picks_by_deed(sentence, at)
  }
}

// Tells "The Hill Towns members voting against left" from "with the Hill Towns members voting
// against".
fn picks_by_deed(sentence: Clause, at: Int) -> Bool {
  has_plural_noun(sentence.at(at))
    and sentence.at(at + 1).key.ends_with("ing")
    and not sentence.pieces[..at].any(
      piece => piece.key == "with" or piece.is_outcome() or piece.is_tally()
    )
}

// Finds the first party in "the Harbor Alliance and Hill Towns leaders".
fn shares_a_noun(sentence: Clause, at: Int) -> Bool {
  var last = at
  while not has_noun(sentence.at(last)) {
    next = sentence.skip(last, 1, may_join_parties)
    if sentence.at(next).party() is none or has_article(sentence.at(next)) { break }
    last = next
  }

  is_shared =
    has_plural_noun(sentence.at(last)) or sentence.at(last + 1).first_word().ends_with("s")
  is_shared and not closes_whole(sentence, last)
}

// Finds "Wu (Hill Towns)", "Wu, Hill Towns, voted", "Noes: Wu, Hill Towns" and "Hill Towns, Wu".
fn describes_a_member(sentence: Clause, at: Int) -> Bool {
  (before, after) = (sentence.at(at - 2), sentence.at(at + 2))
  (opener, closer) = (sentence.at(at - 1).key, sentence.at(at + 1))
  party = sentence.at(at)
  if closer.key == "," and is_in_party(after, party) and not has_verb(sentence, at + 2) {
    return true
  }

  if not before.is_name() or before.party() is not none { return false }
  opener is "(" | "-"
    or (opener == "," and closer.key == "," and has_verb(sentence, at + 1))
    or (opener == ","
      and (closer.kind == :mark or closer.key == "and")
      and not has_article(party)
      and is_in_party(before, party))
}

fn is_in_party(name: Piece, party: Piece) -> Bool {
  named = members_among([name.who() else return false])
  named.any(member => party.party()?.members.has(member) == true)
}

fn has_verb(sentence: Clause, subject: Int) -> Bool {
  next = sentence.at(subject + 1)
  next.cue() is not none or is_verb_form(next)
}

// Finds "the caucus, in part, voted" and "voted against, or most of it did", but not "and most of
// the others voted in favor".
fn is_narrowed(sentence: Clause, party: Int) -> Bool {
  end = sentence.skip(party, 1, piece => piece.party() is none)
  any at in party + 1..end {
    next = sentence.at(at + 1)
    match sentence.at(at).key {
      "mostly" | "largely" | "partly" | "partially" | "mainly" | "split" | "divided" => true
      "part" => sentence.at(at - 1).key is "in" | "most"
      "most" | "some" | "half" => next.kind == :mark
      "of" => next.key is "them" | "whom"
        or (next.key is "it" | "its" | "their" and is_amount(sentence.at(at - 1)))
      else => false
    }
  }
}

fn is_amount(piece: Piece) -> Bool {
  piece.count() is not none or piece.key is "most" | "some" | "half" | "several" | "few" | "part"
}

// An exception is the party's own, unless it names only people who aren't in it, or belongs to the
// motion, as in "The motion to close it except on Sundays passed".
fn has_exception(sentence: Clause, at: Int) -> Bool {
  party = sentence.at(at)
  result = sentence.skip(at, -1, piece => not piece.is_outcome())
  is_excepting = find_exceptions(sentence)
    .filter(exception => exception.at > result)
    .any(exception => {
      names = exception.names else return true
      sentence.pieces[names.first..=names.last].any(name => may_be_in_party(name, party))
    })

  is_excepting or any word in result + 1..sentence.pieces.size {
    next = sentence.at(word + 1)
    sentence.at(word).key is "save" | "besides" | "bar" | "minus" | "less" | "without" | "unlike"
      and (next.count() is not none or may_be_in_party(next, party))
  }
}

fn may_be_in_party(name: Piece, party: Piece) -> Bool {
  name.who() is some(:someone | :stranger(_)) or is_in_party(name, party)
}
