// Splits the minutes into numbered sentences, which is what every vote cites.
import unicode

// Sentences are numbered from 1.
pub data Sentence { key number: Int, paragraph: Int, text: Text }

const abbreviations: List<Text> = [
  "Mr", "Mrs", "Ms", "Dr", "Cllr", "Cllrs", "Coun", "Hon", "Nos", "Art", "Sec", "St",
]

// A shorter line that ends with no stop is taken for a heading, and a longer one for wrapped text.
const wrapped_line_size = 60

pub fn as_written(text: Str) -> Text { text }

// `with_stock_names` gives a text with one name for all the members, so that the length or the
// spelling of a name doesn't move the end of a sentence.
pub fn split_sentences(
  minutes: Str,
  with_stock_names: fn(Str) -> Text = as_written,
) -> List<Sentence> {
  var sentences = List<Sentence>()
  for paragraph, paragraph_text in join_wrapped_lines(minutes, with_stock_names) {
    for text in split_paragraph(paragraph_text, with_stock_names) {
      sentences.push(Sentence { number: sentences.size + 1, paragraph, text })
    }
  }

  sentences
}

// Text that's copied from a PDF has line breaks in the middle of its sentences.
fn join_wrapped_lines(minutes: Str, with_stock_names: fn(Str) -> Text) -> List<Text> {
  var paragraphs = List<Text>(), previous = ""
  for untrimmed in minutes.lines() {
    line = unicode.trim(untrimmed)
    if continues(previous, line, with_stock_names) and edit paragraphs.last() is some(paragraph) {
      if not previous.ends_with("-") { paragraph.add(" ") }
      paragraph.add(line)
    } else if not line.is_empty() {
      paragraphs.push(line)
    }

    previous = line
  }

  paragraphs
}

fn continues(previous: Str, line: Str, with_stock_names: fn(Str) -> Text) -> Bool {
  if previous.is_empty() or line.is_empty() { return false }
  if previous.ends_with(",") or previous.ends_with(" and") or starts_in_lower_case(line) {
    return true
  }

  if has_final_stop(previous) or (line.has(':') and starts_with_label(with_stock_names(line))) {
    return false
  }

  previous.ends_with(":")
    or (not is_numbered_heading(previous) and with_stock_names(previous).size >= wrapped_line_size)
}

// A label is a few words and a colon, as in "Absent: Wu". The colon in "10:20" doesn't count.
fn starts_with_label(line: Str) -> Bool {
  (label, rest) = line.cut_text(": ")
  (rest is not none or line.ends_with(":")) and unicode.words(label).size <= 4
}

// Finds "Motion 2: Roads" and "Motion 2 (Roads)".
fn is_numbered_heading(line: Str) -> Bool {
  label = if line.ends_with(")") { line.replace(" (", ": ") } else { "{line}" }
  unicode.words(label).first_items(3).any(word => {
    number = word.strip_suffix(":") else word.strip_suffix(".") else return false
    number.to_int() is not none
  })
}

fn split_paragraph(paragraph: Str, with_stock_names: fn(Str) -> Text) -> List<Text> {
  words: List<Text> = unicode.words(paragraph).map(word => "{word}")
  var sentences = List<Text>(), start = 0
  for at in 0..words.size {
    if at + 1 == words.size
        or is_whole_sentence(words[start..=at], words[at + 1], with_stock_names) {
      sentences.push(words[start..=at].join(" "))
      start = at + 1
    }
  }

  sentences
}

fn is_whole_sentence(words: [Text], next: Str, with_stock_names: fn(Str) -> Text) -> Bool {
  last = words.last() else return false
  if not has_final_stop(last) or starts_in_lower_case(next) { return false }

  stem = last.trim_suffix(".")
  is_initial = stem.size == 1 and stem[0] is 'A'..='Z'

  // "Wang I." may end a sentence, but "Art. 3" doesn't, even if a member is called Art.
  is_shortened = (abbreviations.has(stem) or is_initial)
    and (next[0].is_digit() or with_stock_names(words.last_items(4).join(" ")).ends_with(last))
  is_item_number = words.size <= 2 and stem.to_int() is not none and not words[0].ends_with(":")

  // "No." is short for "number" in "Motion No. 3", but not in "Wu voted No."
  is_number_sign =
    stem == "No" and next.bytes.any(c => c.is_digit()) and words.last_items(2)[0] != "voted"
  not (is_shortened or is_item_number or is_number_sign or ends_with_opening_time(words))
}

// The time goes with what follows in "At 11:00 a.m. Councilor Wu arrived".
fn ends_with_opening_time(words: [Text]) -> Bool {
  last = words[words.size - 1].lower_ascii()
  if not last.ends_with("a.m.") and not last.ends_with("p.m.") { return false }

  lead = words[..words.size - 1]
    .map(word => word.lower_ascii())
    .last_where(word => not word[0].is_digit() and word is not "at" | "about" | "around" | "by")
  lead is none | some("and" | "but" | "then" | "then," | "later" | "later,")
}

pub fn has_final_stop(text: Str) -> Bool {
  bare = unicode.split_suffix_where(text, c => c is '"' | '\'' | '”' | '’' | ')').0
  bare.char_list().last() is some('.' | '?' | '!' | '。')
}

pub fn starts_in_lower_case(text: Str) -> Bool {
  text.first_chars(1).char_list().any(unicode.is_lower)
}
