// Splits a sentence into words and punctuation marks.
import unicode

import ./numbers

// `key` is the spelling that's compared, and `start` and `end` are bytes of the sentence.
pub data Token { key: Text, start: Int, end: Int, is_word: Bool, is_capitalized: Bool }

pub fn tokenize(text: Str) -> List<Token> {
  chars = unicode.char_indices(text).list()
  var tokens = List<Token>(), at = 0
  while at < chars.size {
    (start, first) = chars[at]
    is_word = unicode.is_word_char(first)
    at += 1
    while is_word
        and at < chars.size
        and continues_word(text[start..chars[at].0], chars[at - 1..]) {
      at += 1
    }

    end = chars.get(at)?.0 else text.size
    key = if is_word { word_key(text[start..end]) } else { mark_key(first) }
    if unicode.trim(key).is_empty() or unicode.is_default_ignorable(first) { continue }
    tokens.push(Token { key, start, end, is_word, is_capitalized: unicode.is_upper(first) })
  }

  tokens
}

// `chars` begins at the last character of `word`.
fn continues_word(word: Str, chars: [(Size, Char)]) -> Bool {
  (previous, current) = (chars[0].1, chars[1].1)
  if unicode.is_word_char(current) { return not starts_with_contraction(chars[1..]) }

  next = chars.get(2)?.1 else return false
  match current {
    // A time or an amount is one word, so that no part of it is taken for a count.
    ':' | '.' | ',' | '/' => previous.is_digit() and next.is_digit()
    // "Mei-hua" is one word, but "nine-to-two" is not.
    '-' | '‐' | '‑' =>
      unicode.is_letter(next) and word != "to" and numbers.value_of(word.lower_ascii()) is none
    // "Ch'en" is one word, but the ending of "Chen's" stands apart.
    '\'' | '’' =>
      unicode.is_letter(next) and (next != 's' or unicode.is_letter(chars.get(3)?.1 else ' '))
    else => false
  }
}

// The "n't" of "wasn't" is a word of its own.
fn starts_with_contraction(chars: [(Size, Char)]) -> Bool {
  chars is [(_, 'n'), (_, '\'' | '’'), (_, 't'), ..]
    and not unicode.is_letter(chars.get(3)?.1 else ' ')
}

// Translators differ over case, hyphens, apostrophes and tone marks, so a key has none of them.
fn word_key(word: Str) -> Text {
  if word is "n't" | "n’t" { return "not" }

  var key = ""
  for c in unicode.lower(unicode.nfkd(word)).chars {
    if unicode.is_letter(c) or c.is_digit() or c is ':' | '.' | ',' | '/' { key.push_char(c) }
  }

  key
}

fn mark_key(mark: Char) -> Text {
  match mark {
    '‐' | '‑' | '–' | '—' | '−' => "-"
    '’' => "'"
    '、' => ","
    '。' => "."
    '[' => "("
    ']' => ")"
    '&' => "and"
    else => unicode.nfkc("{mark}")
  }
}

// Returns the key of several words, which is the same for "Mei-hua", "Meihua" and "Mei Hua".
pub fn phrase_key(text: Str) -> Text { tokenize(text).map(token => token.key).join("") }

pub fn starts_with_digit(key: Str) -> Bool { key.get(0) is some('0'..='9') }
