// Turns a sentence into pieces.
import unicode

import ../text/numbers
import ../text/parties { Party }
import ../text/roster { is_chinese }
import ../text/tokens { Token, starts_with_digit, tokenize }
import ./lexicon { Lexicon }
import ./pieces { Clause, Kind, Piece, Score, Who, members_among }
import ./procedures { mark_procedures }
import ./words { is_party_office, looks_like_verb }

// These have a capital only because they open a sentence, so they're no part of a name.
const openers: List<Text> = [
  "the", "a", "at", "on", "with", "later", "then", "after", "afterward", "before", "when", "while",
  "only", "both", "meanwhile", "neither", "subsequently", "however", "also", "those", "others",
  "it", "vote", "votes", "voted", "voting", "in", "without", "despite", "over", "following",
]

// These stand for a member's or a party's name in a piece's key, so that no rule can go by how it's
// spelled.
const any_name = "<name>"
const any_party = "<party>"

const party_nouns: List<Text> = [
  "caucus", "caucuses", "party", "parties", "bloc", "blocs", "members", "councilors", "councillors",
]

type Marker { text: Str, tokens: [Token], lexicon: read Lexicon }

// What was found at some token, and the place of the token after it.
type Found { kind: Kind, end: Int }

// The name runs from the token `first` up to `end`.
type PartyName { party: Party, first: Int, end: Int }

// Which of a text's parties are marked as names. The others are only words. `only` has some of the
// pieces that the same text gave with `every_party`.
pub type Parties = no_party | every_party | only(List<Piece>)

fn Parties.may_begin_at(self, token: Token) -> Bool {
  match self {
    :no_party => false
    :every_party => true
    :only(chosen) => chosen.any(party => party.start == token.start)
  }
}

pub fn mark_pieces(text: Str, lexicon: Lexicon, parties: Parties = :no_party) -> List<Piece> {
  tokens = tokenize(text)
  marker = Marker { text, tokens, lexicon }
  var pieces = List<Piece>(), at = 0
  while at < tokens.size {
    // A roll may have a party in brackets after every name, and those aren't worth trying.
    is_note =
      pieces.last_items(2) is [name, bracket] and name.names_a_member() and bracket.key == "("
    affiliation = if is_note { none } else { marker.affiliation_at(at) }
    name = if affiliation is some((party, end)) {
      marker.described_name(party, end) else at
    } else {
      at
    }

    if affiliation is not none
        and name == at
        and parties.may_begin_at(tokens[at])
        and marker.party_at(at) is some((party, after)) {
      pieces.push(party)
      at = after
      continue
    }

    Found { kind, end } = marker.with_description(marker.before_party(name, parties))
    key = if kind is :name(:member(_) | :one_of(_)) {
      (keys_of(tokens[name..marker.after_titles(name)]) + [any_name]).join(" ")
    } else {
      keys_of(tokens[at..end]).join(" ")
    }

    is_group = kind is :word | :proper and marker.is_group(at, end)
    pieces.push(Piece { kind, key, start: tokens[at].start, end: tokens[end - 1].end, is_group })
    at = end
  }

  mark_slashes(edit pieces)
  mark_boycotts(edit pieces)
  mark_strangers(text, mark_procedures(Clause { pieces }))
}

// Returns the text with the same whole name, or the same family name, for every member.
pub fn with_stock_names(text: Str, lexicon: Lexicon) -> Text {
  tokens = tokenize(text)
  marker = Marker { text, tokens, lexicon }
  var renamed = "", reached = 0, at = 0
  while at < tokens.size {
    Found { kind, end } = marker.piece_at(at)
    if kind is :name(:member(_) | :one_of(_)) {
      name = marker.after_titles(at)
      is_whole = lexicon.longest_match(tokens[name..]) is not none
      renamed.add(text[reached..tokens[name].start])
      renamed.add(if is_whole { "Lin Mei-hua" } else { "Lin" })
      reached = tokens[end - 1].end
    }

    at = end
  }

  renamed + text[reached..]
}

fn keys_of(tokens: [Token]) -> List<Text> { tokens.map(token => token.key) }

// "Tsai/Wu" is a list.
fn mark_slashes(edit pieces: List<Piece>) {
  for at in 1..pieces.size - 1 {
    is_named = pieces[at - 1].is_name() or pieces[at - 1].key == ")"
    if pieces[at].key == "/" and is_named and pieces[at + 1].is_name() { pieces[at].key = "," }
  }
}

// A group's boycott is its walkout. One member's is only underlined.
fn mark_boycotts(edit pieces: List<Piece>) {
  for at in 0..pieces.size {
    if pieces[at].kind != :word or not pieces[at].is_boycott() { continue }

    is_proposed =
      pieces[..at].last_items(2) is [noun, link] and noun.is_question() and link.key == "to"
    actors = if pieces.get(at + 1)?.key == "by" { pieces[at..] } else { pieces[..at] }
    if not is_proposed and actors.any(is_unnamed_members) { pieces[at].kind = :cue(:left) }
  }
}

fn is_unnamed_members(piece: Piece) -> Bool {
  piece.is_group
    or (piece.who() == :someone and piece.key is not "he" | "she" | "speaker" | "chair")
}

fn Marker.key(self, at: Int) -> Text { @tokens.get(at)?.key else "" }

// "The opposition" is a group, but the "opposition" of "there was no opposition" is not.
fn Marker.is_group(self, at: Int, end: Int) -> Bool {
  match @key(end - 1) {
    "caucus" | "caucuses" | "party" | "parties" | "faction" | "bloc" | "coalition" => true
    "opposition" | "minority" =>
      @tokens[at].is_capitalized or @key(at - 1) is "the" | "whole" | "entire"
    else => @tokens[at].is_capitalized
      and @lexicon.is_affiliation(@tokens[at..end].map(token => token.key).join(""))
  }
}

// Finds "Hill Towns" or "the Hill Towns". A party's own name may begin with "The".
fn Marker.party_name_at(self, at: Int) -> PartyName? {
  if @lexicon.longest_party(@tokens[at..]) is some((party, size)) {
    return PartyName { party, first: at, end: at + size }
  }

  if @key(at) != "the" { return none }
  (party, size) = try @lexicon.longest_party(@tokens[at + 1..])
  PartyName { party, first: at + 1, end: at + 1 + size }
}

// Finds "the Hill Towns caucus", and the place of the token after it.
fn Marker.party_at(self, at: Int) -> (Piece, Int)? {
  PartyName { party, first, end: noun } = try @party_name_at(at)
  var end = noun
  while party_nouns.has(@key(end)) { end += 1 }

  // "The hill towns" are places, and a roster may have "Speaker" where a party should be.
  spelling = @text[@tokens[first].start..@tokens[noun - 1].end]
  is_word = (spelling == unicode.lower(spelling) and spelling != party.name)
    or @lexicon.is_name_or_phrase(keys_of(@tokens[first..noun]).join(""))
  if is_word and end == noun { return none }

  key = (if @key(at) == "the" { "the " } else { "" })
    + ([any_party] + keys_of(@tokens[noun..end])).join(" ")
  (
    Piece { kind: :name(:party(party)), key, start: @tokens[at].start, end: @tokens[end - 1].end },
    end,
  )
}

// These read the key that `party_at` gives, such as "the <party> members".
pub fn has_article(party: Piece) -> Bool { party.key.starts_with("the ") }
pub fn has_noun(party: Piece) -> Bool { not party.key.ends_with(any_party) }
pub fn has_plural_noun(party: Piece) -> Bool { party.key.ends_with("s") }

// The capitals of "Some Hill Towns members" would otherwise be one name.
fn Marker.before_party(self, at: Int, parties: Parties) -> Found {
  found = @piece_at(at)
  if found.kind is not :proper | :name(:stranger(_)) { return found }

  for end in at + 1..found.end {
    if parties.may_begin_at(@tokens[end]) and @party_at(end) is not none {
      return Found { kind: :proper, end }
    }
  }

  found
}

// A member's party is a part of their piece, so that a list goes on past it. Returns the place of
// the name in "independent Councilor Huang" or "Hill Towns caucus leader Wu", whose party ends at
// `from`.
fn Marker.described_name(self, party: Party?, from: Int) -> Int? {
  var name = from
  while name < @tokens.size {
    if may_belong(@piece_at(name).kind, party) { return name }
    word = @key(name)
    if not party_nouns.has(word) and not is_party_office(word) and word is not "'" | "s" { break }
    name += 1
  }

  none
}

// Takes in the rest of "Wu of Hill Towns", "Wu, leader of the Hill Towns caucus" or "Wu, a Hill
// Towns member".
fn Marker.with_description(self, take found: Found) -> Found {
  if found.kind is not :name(:member(_) | :one_of(_)) { return found }

  var link = if @key(found.end) == "," { found.end + 1 } else { found.end }
  while @key(link) is "the" | "a" | "an" | "member" or is_party_office(@key(link)) { link += 1 }
  is_one_of_them = @key(link - 1) is "a" | "an" and @key(link - 2) == ","
  if @key(link) is not "of" | "from" and not is_one_of_them { return found }

  (party, noun) = @affiliation_at(if is_one_of_them { link } else { link + 1 }) else return found
  var end = noun
  while @key(end) is "caucus" | "party" | "bloc" { end += 1 }
  if is_one_of_them and @key(end) is "member" | "councilor" | "councillor" { end += 1 }
  if not may_belong(found.kind, party) or @capitalized_end(end) > end { return found }
  Found { ..found, end }
}

// Finds a party's name, or "independent" for no party, and the place of the token after it.
fn Marker.affiliation_at(self, at: Int) -> (Party?, Int)? {
  if @party_name_at(at) is some(name) { return (name.party, name.end) }

  word = if @key(at) == "the" { at + 1 } else { at }
  if @key(word) == "independent" { (none, word + 1) } else { none }
}

fn may_belong(kind: Kind, party: Party?) -> Bool {
  :name(who) = kind else return false
  members_among([who]).any(member => party?.members.has(member) else true)
}

fn Marker.piece_at(self, at: Int) -> Found {
  if @key(at) == "n" and (@key(at + 1), @key(at + 2)) == ("/", "a") {
    return Found { kind: :mark, end: at + 3 }
  }

  if (@quantified_at(at) else @score_at(at) else @known_at(at)) is some(found) { return found }
  if not @namesakes_at(at).is_empty() and @capitalized_at(at, has_title: false) is some(found) {
    return found
  }

  if @count_at(at) is some((count, end)) { return Found { kind: :count(count), end } }
  if @absence_at(at) is some(kind) { return Found { kind, end: at + 1 } }
  if @key(at) is "he" | "she" | "they" { return Found { kind: :name(:someone), end: at + 1 } }
  may_be_name = not openers.has(@key(at)) and not @is_half_of_day(at)
  if may_be_name and @capitalized_at(at, has_title: false) is some(found) { return found }

  Found { kind: if @tokens[at].is_word { :word } else { :mark }, end: at + 1 }
}

// Returns the members who have this token as their family name. One that's also a word, such as
// "An" or "He", may owe its capital to opening the sentence.
fn Marker.namesakes_at(self, at: Int) -> List<Int> {
  key = @key(at)
  members = @lexicon.with_family_name(key)
  if members.is_empty() or @is_half_of_day(at) { return [] }
  if not @opens_sentence(at) { return members }

  is_a_word = openers.has(key) or key is "an" | "so" | "to" or numbers.value_of(key) is not none
  if key is "he" | "she" | "they" or (is_a_word and not @may_follow_name(at + 1)) { return [] }
  members
}

// A quotation opens one too, and so does a colon that isn't followed by a list.
fn Marker.opens_sentence(self, at: Int) -> Bool {
  match @key(at - 1) {
    "\"" | "“" | "‘" => true
    ":" => @tokens.get(at + 1)?.is_word == true and @key(at + 1) != "and"
    else => @tokens[..at].all(token => not token.is_word or starts_with_digit(token.key))
  }
}

fn Marker.may_follow_name(self, at: Int) -> Bool {
  token = @tokens.get(at) else return true
  if token.key == "," { return @tokens.get(at + 1)?.is_capitalized == true }
  not token.is_word
    or looks_like_verb(token.key)
    or token.key is "and" | "as" | "was" | "had" | "then" | "also" | "said" | "spoke"
}

// Finds the words of "one absence", "with an absence" and "Absences:", but not of "in Wu's
// absence".
fn Marker.absence_at(self, at: Int) -> Kind? {
  if @is_single_absence(at) { return :count(1) }
  if @key(at) is not "absence" | "absences" { return none }

  is_counted = numbers.value_of(@key(at - 1)) is not none
    or @key(at - 1) is "some" | "several" | "few"
    or @is_single_absence(at - 1)
  if is_counted or @key(at + 1) == ":" { :cue(:absent) } else { none }
}

fn Marker.is_single_absence(self, at: Int) -> Bool {
  @key(at) == "an" and @key(at + 1) == "absence" and @key(at - 1) is "with" | "and" | "was"
}

// The capitals of "10:00 AM" and "7:00 P.M." are no name.
fn Marker.is_half_of_day(self, at: Int) -> Bool {
  match @key(at) {
    "am" | "pm" => starts_with_digit(@key(at - 1))
    "p" => (@key(at + 1), @key(at + 2)) == (".", "m")
    "m" => @key(at - 1) == "." and @key(at - 2) is "a" | "p"
    else => false
  }
}

// Finds "all members", and the uses of "no" that aren't a vote: "no abstentions" and "No. 3".
fn Marker.quantified_at(self, at: Int) -> Found? {
  if @key(at) is not "all" | "no" { return none }
  next = @lexicon.longest_match(@tokens[at + 1..])
  match (@key(at), @key(at + 1), next) {
    ("all", _, some((:cue(:title), size))) => Found { kind: :name(:everyone), end: at + 1 + size }
    ("no", ".", _) if at + 2 < @tokens.size => Found { kind: :word, end: at + 2 }
    ("no", "one", _) => Found { kind: :count(0), end: at + 2 }
    ("no", "votes", _) if @key(at + 2) is "against" | "in" | "for" => Found {
      kind: :count(0),
      end: at + 1,
    }
    ("no", _, some((:cue(:abstain | :no | :no_vote | :title), _))) => Found {
      kind: :count(0),
      end: at + 1,
    }
    else => none
  }
}

fn Marker.known_at(self, at: Int) -> Found? {
  (entry, size) = try @lexicon.longest_match(@tokens[at..])
  end = at + size
  match entry {
    // A name of one word is a family name too.
    :members(_) if size == 1 and @lexicon.with_family_name(@key(at)) != @namesakes_at(at) => none
    :members(members) => Found { kind: :name(one_of(members)), end }
    :cue(:title) => @titled_at(end) else Found { kind: :name(:someone), end }
    :cue(:official) => Found { kind: :name(:outsider), end: @capitalized_end(end) }
    :cue(:passed) if @key(end - 1) == "to" and @may_be_verb(end) => none
    :cue(cue) => Found { kind: :cue(cue), end }
  }
}

// Tells "agreed to postpone it" from "agreed to the motion" and "agreed to without objection".
fn Marker.may_be_verb(self, at: Int) -> Bool {
  token = @tokens.get(at) else return false
  token.is_word
    and not token.is_capitalized
    and not token.key.ends_with("ly")
    and numbers.value_of(token.key) is none
    and token.key is not "the" | "it" | "this" | "that" | "an" | "a" | "both" | "amend" | "by"
      | "with" | "without" | "as" | "on" | "at" | "in" | "after" | "and"
}

// Finds the name that follows a title, after any further titles.
fn Marker.titled_at(self, from: Int) -> Found? {
  at = @after_titles(from)
  match @lexicon.longest_match(@tokens[at..]) {
    some((:members(members), size)) => Found { kind: :name(one_of(members)), end: at + size }
    else => @capitalized_at(at, has_title: true)
  }
}

fn Marker.after_titles(self, from: Int) -> Int {
  var at = from
  while @lexicon.longest_match(@tokens[at..]) is some((:cue(:title), size)) { at += size }
  at
}

fn Marker.capitalized_end(self, from: Int) -> Int {
  var end = from
  while @tokens.get(end) is some(token) and (token.is_capitalized or is_chinese(token.key)) {
    if @lexicon.longest_match(@tokens[end..]) is not none { break }
    end += 1
  }

  end
}

// A family name stands for a member only when it's alone. "Lin Wei" is not the member Lin Mei-hua.
fn Marker.capitalized_at(self, at: Int, has_title: Bool) -> Found? {
  end = @capitalized_end(at)
  if end == at { return none }

  words = @tokens[at..end]
  namesakes = List.filled_by(words.size, word => at + word).flat_map(word => @namesakes_at(word))
  if words.size == 1 and not namesakes.is_empty() {
    return Found { kind: :name(one_of(namesakes)), end }
  }

  spelling = @text[words[0].start..@tokens[end - 1].end]
  is_person = has_title or not namesakes.is_empty() or (words.size > 1 and spelling.has('-'))
  Found { kind: if is_person { :name(:stranger(spelling)) } else { :proper }, end }
}

fn one_of(members: [Int]) -> Who {
  if members is [only] { :member(only) } else { :one_of(members) }
}

fn Marker.count_at(self, at: Int) -> (u16, Int)? {
  value = try numbers.value_of(@key(at))
  units_at = if @key(at + 1) == "-" { at + 2 } else { at + 1 }
  if numbers.compound_value(@key(at), @key(units_at)) is some(sum) { return (sum, units_at + 1) }
  (value, at + 1)
}

fn Marker.score_at(self, at: Int) -> Found? {
  (first, first_end) = try @count_at(at)
  (second, second_end) = try (@joined_count_at(first_end) else @opposing_count_at(at, first_end))
  third = @joined_count_at(second_end)
  Found { kind: :score(Score { first, second, third: third?.0 }), end: third?.1 else second_end }
}

// Finds the "to two" of "nine to two", the "votes to two" of "nine votes to two", or the "-2" of
// "9-2".
fn Marker.joined_count_at(self, from: Int) -> (u16, Int)? {
  at = if @key(from) is "vote" | "votes" { from + 1 } else { from }
  if @key(at) is "to" | "-" { @count_at(at + 1) } else { none }
}

// Finds the "votes against two" of "three votes against two", whose first count is at `first`. In
// "Ayes 3 against 2" and "3 against 2 in favor", each count has a side of its own.
fn Marker.opposing_count_at(self, first: Int, from: Int) -> (u16, Int)? {
  at = if @key(from) is "vote" | "votes" { from + 1 } else { from }
  if @key(at) != "against" { return none }

  (count, end) = try @count_at(at + 1)
  label = if @key(first - 1) == ":" { first - 2 } else { first - 1 }
  side = if @key(end) is "vote" | "votes" | "member" | "members" { end + 1 } else { end }
  is_labeled = at == from and (@is_side(label) or @is_side(label - 1))
  if is_labeled or @is_side(side) { none } else { (count, end) }
}

fn Marker.is_side(self, at: Int) -> Bool {
  at >= 0 and @lexicon.longest_match(@tokens[at..]) is some((:cue(:yes | :abstain | :no_vote), _))
}

// Capitalized words are taken for a name if they stand where one would, so that a member who is
// misspelled, or missing from the roster, isn't silently passed over.
fn mark_strangers(text: Str, sentence: Clause) -> List<Piece> {
  var pieces = sentence.pieces
  has_departure = pieces.any(piece => piece.is_departure())
  for at, piece in sentence.pieces {
    if piece.is_group and has_departure { continue }
    if piece.kind == :proper and stands_as_name(sentence, at) {
      is_department = sentence.at(at + 1).kind == :name(:outsider)
      pieces[at].kind =
        :name(if is_department { :outsider } else { :stranger(text[piece.start..piece.end]) })
    }
  }

  pieces
}

fn stands_as_name(sentence: Clause, at: Int) -> Bool {
  before =
    sentence.at(sentence.skip(at, -1, piece => piece.key is "," | "and" or piece.kind == :proper))
  after = sentence.at(
    sentence.skip(
      at,
      1,
      piece => piece.key is "and" | "was" | "voted" or (piece.key == "," and at > 0),
    )
  )
  before.is_name()
    or before.key == ":"
    or (after.is_name() and sentence.at(at + 1).kind is not :name(:member(_)))
    or after.cue()?.topic is some(:attendance | :voting)
}
