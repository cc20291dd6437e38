// Puts a list that has a name on each line onto one line, so that it's read and cited as a whole.
import unicode

import ../text/cues { Cue }
import ../text/parties { Party }
import ../text/sentences { Sentence, has_final_stop, starts_in_lower_case }
import ../text/tokens { Token, tokenize }
import ./debate { has_debater, lists_backers }
import ./exceptions { find_exceptions }
import ./lexicon { Lexicon }
import ./marking { Parties, mark_pieces }
import ./party_roles { voting_parties }
import ./pieces { Clause, Piece, members_among }
import ./reading { Reading, read_sentence }
import ./reasons { is_entry, label_before, reason_end }
import ./words { is_verb_form }

// A line without its bullet or its number.
type Item { text: Text, has_bullet: Bool, pieces: List<Piece> }

// The `parts` make one line. `last` is the latest names in it, and is empty until there are some.
// `parties` says whether a party counts as a name, and `may_have_party` that this may have
// mattered. `label` is there if a name may have a reason after it.
type Joined {
  label: Cue?,
  parts: List<Text>,
  last: Text,
  has_names_beside_label: Bool,
  parties: Parties,
  may_have_party: Bool,
  has_bullets: Bool = false,
  line_count: Int = 1,
}

pub fn join_name_lists(minutes: Str, lexicon: Lexicon) -> Text {
  lines: List<Text> = minutes.lines().map(line => "{unicode.trim(line)}")
  var output = List<Text>(), at = 0
  while at < lines.size {
    (line, end) = list_at(lines, at, lexicon) else ("{lines[at]}", at + 1)
    output.push(line)
    at = end
  }

  output.join("\n")
}

// Returns the list that opens at this line, and the place of the line after it. It only goes on
// through a party if that gives the party a vote, since the name may well be a heading.
fn list_at(lines: [Text], at: Int, lexicon: Lexicon) -> (Text, Int)? {
  line = lines[at]
  if not (line.has(':') or line.contains("：")) or has_final_stop(line) { return none }

  list = match join_list(lines, at, lexicon, :every_party) {
    some(found) if not found.may_have_party or found.gives_a_party_a_vote(lexicon) => found
    else => try join_list(lines, at, lexicon, :no_party)
  }

  (list.parts.join(""), at + list.line_count)
}

fn join_list(lines: [Text], at: Int, lexicon: Lexicon, parties: Parties) -> Joined? {
  var list = try open_list(lines.get(at - 1) else "", lines[at], lexicon, parties)
  list.line_count += list.take_lines(lines[at + 1..], lexicon)
  list
}

fn Joined.gives_a_party_a_vote(self, lexicon: Lexicon) -> Bool {
  reading = read_sentence(Sentence { number: 1, paragraph: 0, text: @parts.join("") }, lexicon)
  not voting_parties(reading.passages).is_empty()
}

// Whether this line has only names, the first of which is in the party, or is a note in brackets.
// The party's name on the line before is then a heading, or has an exception.
pub fn picks_from(party: Party, line: Str, lexicon: Lexicon) -> Bool {
  item = read_item(line, lexicon, :no_party)
  first = item.pieces.first_where(piece => piece.is_name())?.who() else return false
  (item.is_only_names() or line.starts_with("("))
    and members_among([first]).any(member => party.members.has(member))
}

// Finds "Noes:" or "Abstain: -" with nobody after it.
pub fn is_empty_list(reading: Reading) -> Bool {
  [passage] = reading.passages else return false
  pieces = passage.clause.pieces
  colon = pieces.find_where(piece => piece.key == ":") else return false
  passage.findings.is_empty()
    and pieces[..colon].any(piece => is_roll_word(piece) or piece.key.starts_with("recusal"))
    and pieces[colon..].all(piece => piece.kind is :mark | :count(0))
}

fn is_roll_word(piece: Piece) -> Bool { piece.cue()?.topic is some(:attendance | :voting) }

// Finds a label such as "Noes:", which may have a count or the first names beside it.
fn open_list(previous: Str, line: Str, lexicon: Lexicon, parties: Parties) -> Joined? {
  colon = try tokenize(line).last_where(token => token.key == ":")
  names = unicode.trim(line[colon.end..])
  item = Item {
    text: names,
    has_bullet: false,
    pieces: mark_pieces(names, lexicon, parties: parties),
  }

  wrapped = if starts_in_lower_case(line) { previous } else { "" }
  label = Clause { pieces: mark_pieces("{wrapped} {line[..colon.end]}", lexicon) }
  is_roll = label.pieces.any(is_roll_word) or not find_exceptions(label).is_empty()
  if not is_roll and not lists_backers(label) { return none }

  meaning = label_before(label, label.pieces.size)
  is_empty = item.pieces is [] or (item.pieces is [only] and (only.count() else 0) > 0)
  if not is_empty and not item.is_only_names() and not item.has_reason(meaning) { return none }
  Joined {
    label: meaning,
    parts: ["{line}"],
    last: if is_empty { "" } else { names },
    has_names_beside_label: not is_empty,
    parties,
    may_have_party: item.has_party(),
  }
}

// Adds the lines that belong to the list, and returns how many those are.
fn Joined.take_lines(edit self, lines: [Text], lexicon: Lexicon) -> Int {
  var taken = 0
  for at, line in lines {
    if line.is_empty() { continue }
    item = read_item(line, lexicon, @parties)
    is_wrapped = @is_wrapped_into(item, lexicon)
    follows_blank = at > 0 and lines[at - 1].is_empty()
    if follows_blank and not is_wrapped and @ends_at_signature(item, lines[at + 1..], lexicon) {
      break
    }

    @may_have_party = @may_have_party or is_wrapped or item.has_party()

    // After a list that began on its label's line, a few unknown words are likelier to be a title.
    is_believed = not @has_names_beside_label
      or is_wrapped
      or item.has_bullet
      or item.pieces.any(piece => piece.is_name())
    if (item.is_only_names() and is_believed) or item.has_reason(@label) {
      @add(item, is_wrapped)
      taken = at + 1
      continue
    }

    if not is_wrapped and not @may_go_on(item) {
      // A blank line keeps the next one from being taken for wrapped text.
      @parts.push("\n")
    } else if @last.is_empty() and item.has_bullet and item.starts_with_people() {
      // The "1." of "1. Wu, who was ill" is no count either.
      @add(item, is_wrapped)
      taken = at + 1
    }

    break
  }

  taken
}

// Whether this is a name with an office. One that's numbered like the names above it is in the
// list, and so is one that heads it.
fn Joined.ends_at_signature(self, item: Item, below: [Text], lexicon: Lexicon) -> Bool {
  next = read_item(below.first_where(line => not line.is_empty()) else "", lexicon, :no_party)
  is_office_below = below.first() is some(line)
    and not line.is_empty()
    and next.count_members() == 0
    and next.is_only_names()
  held = item.count_offices() + if is_office_below { next.count_offices() } else { 0 }
  if held < max(item.count_members(), 1)
      or (item.has_bullet and (@has_bullets or @last.is_empty())) {
    return false
  }

  heads_list = @last.is_empty()
    and (below.first() == "" or @label is none)
    and next.is_only_names()
    and next.count_members() > next.count_offices()
  not heads_list
}

const offices: List<Text> = [
  "speaker", "chair", "chairperson", "chairman", "chairwoman", "president", "secretary",
  "secretarygeneral", "clerk", "recorder",
]

fn Item.count_offices(self) -> Int {
  @pieces.count(piece => piece.key.words().list().any(word => offices.has(word)))
}

fn Item.count_members(self) -> Int { @pieces.count(piece => piece.names_a_member()) }

// Takes off "-", "•", "1.", "(2)" or "b)". The numbers of "2 members" and "2 (Lin, Wu)" are counts.
fn read_item(line: Str, lexicon: Lexicon, parties: Parties) -> Item {
  tokens = tokenize(line)
  var at = tokens.find_where(token => token.is_word) else tokens.size
  if tokens.get(at + 1) is some(next)
      and is_numbering(tokens[at].key, next.key)
      and not starts_with_member(tokens[at..], lexicon) {
    at += 1 + (tokens[at + 1..].find_where(token => token.is_word) else 0)
  } else if line.starts_with("(") {
    at = 0
  }

  text = line[tokens.get(at)?.start else 0..]
  Item {
    text,
    has_bullet: text.size < line.size,
    pieces: mark_pieces(text, lexicon, parties: parties),
  }
}

// "O Yi-chun" and "Xi." have no bullet or number.
fn starts_with_member(tokens: [Token], lexicon: Lexicon) -> Bool {
  is_alone = not tokens[1..].any(token => token.is_word)
  lexicon.longest_match(tokens) is some((:members(_), _))
    or (is_alone and not lexicon.with_family_name(tokens[0].key).is_empty())
}

// A word processor's hollow bullet is copied as the letter "o".
fn is_numbering(key: Str, next: Str) -> Bool {
  if key.to_int() is not none {
    return next is not "(" | "member" | "members" | "councilors" | "councillors"
  }

  if key == "o" or (next == "," and "一二三四五六七八九十".contains(key)) { return true }
  (key.size == 1 or key.bytes.all(c => c is 'i' | 'v' | 'x')) and next is "." | ")"
}

// A name may have a note in brackets. Capitalized words that aren't known are taken for a name, as
// they would be on one line, so that a misspelled member is flagged and not passed over.
fn Item.is_only_names(self) -> Bool {
  var has_name = false, is_in_brackets = false
  for at, piece in @pieces {
    if is_in_brackets or piece.key == "(" {
      is_in_brackets = piece.key != ")"
    } else if piece.is_name() or piece.kind == :proper {
      if is_heading(piece, @has_bullet) { return false }
      has_name = true
    } else if piece.key is not "," | ";" | "and" | "the"
        and (piece.key, at + 1) != (".", @pieces.size) {
      return false
    }
  }

  has_name and not is_in_brackets
}

// Finds "Wu, on sick leave". Among votes, "Wu on bus fares" is likelier to be a heading.
fn Item.has_reason(self, label: Cue?) -> Bool {
  meaning = label else return false
  line = Clause { pieces: @pieces }
  is_set_off = line.at(1).key is "," | "-"
  line.at(0).names_a_member()
    and is_entry(line, 0, meaning)
    and @pieces[reason_end(line, 0)..].all(piece => piece.key is ";" | "and")
    and if is_set_off { line.at(2).kind != :proper } else { meaning == :absent }
}

fn Item.has_party(self) -> Bool { @pieces.any(piece => piece.party() is not none) }

fn Item.starts_with_people(self) -> Bool {
  @pieces.first() is some(first) and (first.is_name() or first.key == "none")
}

const heading_words: List<Text> = [
  "agenda", "budget", "committee", "council", "debate", "hearing", "item", "meeting", "order",
  "report", "result", "staff", "time", "vote",
]

// Finds "Public Hearing", "Adjournment", "New Business" and "Bus Fares".
fn is_heading(piece: Piece, has_bullet: Bool) -> Bool {
  if piece.kind is not :proper | :name(:stranger(_)) { return false }
  word = piece.last_word()
  stem = word.trim_suffix("s")
  heading_words.has(stem)
    or ["tion", "sion", "ment", "nes"].any(ending => stem.ends_with(ending))
    or (piece.kind == :proper and stem != word and not has_bullet)
}

// Whether the line was broken after "and", before a note, or inside a name, as in "Wu / Tsung-han".
fn Joined.is_wrapped_into(self, item: Item, lexicon: Lexicon) -> Bool {
  if @last.ends_with(" and") or item.text.starts_with("and ") { return true }
  if item.has_bullet { return false }
  if item.text.starts_with("(") and item.text.contains("),") { return true }

  joined = mark_pieces("{@last} {item.text}", lexicon, parties: @parties)
  broken = joined.first_where(piece => piece.start < @last.size < piece.end) else return false
  if not broken.names_a_member() { return broken.party() is not none }

  // A party's name over a member's is a heading, and no description.
  not mark_pieces(@last, lexicon, parties: :every_party)
    .last_items(1)
    .any(piece => piece.party() is not none or piece.is_group)
}

fn Joined.add(edit self, item: Item, is_wrapped: Bool) {
  if not is_wrapped and not @last.is_empty() and edit @parts.last() is some(part) {
    part.truncate(unicode.split_suffix_where(part, c => c is ',' | ';' | '.' | '、').0.size)

    // A comma would end the list after "Lin and Wu".
    part.add(if @last.contains(" and ") { ";" } else { "," })
  }

  @parts.push(" {item.text}")
  (@last, @has_bullets) = (item.text, item.has_bullet)
}

// Whether a line that isn't only names may be the rest of the list's sentence.
fn Joined.may_go_on(self, item: Item) -> Bool {
  clause = Clause { pieces: item.pieces }
  stop = clause.skip(-1, 1, piece => piece.key != ".")
  if has_debater(Clause { pieces: item.pieces[..stop] }) { return false }
  if not clause.at(0).is_name() { return @last.is_empty() or starts_in_lower_case(item.text) }

  next = clause.at(clause.skip(0, 1, piece => piece.is_name() or piece.key is "," | "and"))
  has_own_verb = next.cue() is some(:speech | :moved)
    or next.key == "spoke"
    or (next.kind == :word and next.key.ends_with("ed") and next.key != "voted")

  // "Wu was absent" is no vote, even under an empty "Noes:".
  is_other_news =
    @label is not (none | some(:absent)) and (next.cue() is not none or is_verb_form(next))
  not has_own_verb
    and not is_other_news
    and (@last.is_empty() or @last.ends_with(",") or next.key == ".")
}
