// Reads the roster, which has a line for each member: a name, a party, and any other spellings.
import unicode

import ./tokens { phrase_key }

pub data Member { name: Text, party: Text = "", spellings: List<Text> = [] }

// `repeated` has the names that were listed again, and so left out.
pub data Roster { members: List<Member>, repeated: List<Text> }

pub fn parse_roster(text: Str) -> Roster {
  var roster = Roster { members: [], repeated: [] }, seen = Set<Text>()
  for line in text.lines() {
    member = parse_member(line) else continue
    if seen.add(phrase_key(member.name)) {
      roster.members.push(member)
    } else {
      roster.repeated.push(member.name)
    }
  }

  roster
}

fn parse_member(line: Str) -> Member? {
  cells = split_cells(line)
  (outside, bracketed) = (try cells.first()).cut('(')
  name = unicode.trim_where(outside, c => not unicode.is_letter(c))
  if name.is_empty() or name.lower_ascii() == "name" { return none }

  spellings = cells[min(2, cells.size)..].filter(cell => not cell.is_empty())
  var member = Member { name, party: cells.get(1) else "", spellings }
  if bracketed is some(rest) {
    note = rest.cut(')').0.trim()
    if is_chinese(note) {
      member.spellings.push(note)
    } else if member.party.is_empty() {
      member.party = note
    }
  }

  member
}

// Commas only separate cells if nothing else does, since a name may be written "Lin, Mei-hua".
fn split_cells(line: Str) -> List<Text> {
  separator = if line.has('\t') { "\t" } else if line.has('|') { "|" } else { "," }
  cells = unicode.nfkc(line).split_text(separator).map(cell => "{unicode.trim(cell)}")
  has_seat_number = cells[0].to_int() is not none
  if has_seat_number { cells[1..] } else { cells }
}

pub fn is_chinese(text: Str) -> Bool {
  text.first_chars(1).char_list().any(c => unicode.script(c) == :han)
}

fn Member.name_words(self) -> List<Text> {
  unicode.words(@name.replace(",", " ")).map(word => "{word}")
}

// Returns the keys of the whole name, with the family name first or last.
pub fn Member.full_keys(self) -> List<Text> {
  words = @name_words()
  var forms = @spellings + [@name]
  for turn in 0..words.size { forms.push((words[turn..] + words[..turn]).join(" ")) }
  forms.map(form => phrase_key(form))
}

// Returns the keys of the words that could be the family name. One with a hyphen is a given name,
// unless both have one, as in "Ou-yang Hui-ju".
pub fn Member.short_keys(self) -> List<Text> {
  words = @name_words()
  ends = words.first_items(1) + words.last_items(1)
  is_compound = words.size > 1 and ends.all(word => word.has('-'))
  ends.filter(word => is_compound or not word.has('-')).map(word => phrase_key(word))
}

// Returns the roster's text with another spelling on the line of the member who has this name.
pub fn with_spelling(text: Str, name: Str, spelling: Str) -> Text {
  lines: List<Text> = text.lines().map(line => {
    if parse_member(line)?.name != name { return "{line}" }
    var cells = split_cells(line)
    if cells.size == 1 { cells.push("") }
    cells.push(spelling)
    cells.join(" | ")
  })

  lines.join("\n")
}

pub fn with_member(text: Str, name: Str) -> Text {
  if text.is_blank() { name } else { "{text.trim_end()}\n{name}" }
}
