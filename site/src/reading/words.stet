// The kinds of small word that the readers share. A test that only one rule needs is beside that
// rule.
import ../text/tokens { starts_with_digit }
import ./pieces { Piece }

const helping_words: List<Text> = [
  "was", "were", "is", "are", "had", "has", "been", "being", "having", "then", "also", "both",
  "all", "each", "later", "who", "vote", "votes", "voted", "voting", "recorded", "as", "still",
  "briefly", "already", "again", "remained",
]

const irregular_verbs: List<Text> = [
  "became", "began", "broke", "came", "cast", "chose", "could", "crept", "did", "drove", "fell",
  "felt", "fled", "flew", "gave", "got", "hung", "kept", "led", "left", "let", "lost", "made",
  "put", "quit", "ran", "rode", "rose", "sat", "set", "slept", "slid", "snuck", "sought", "stole",
  "stood", "strode", "swept", "threw", "took", "tore", "went", "withdrew", "withheld", "would",
]

pub fn is_helping_word(piece: Piece) -> Bool { helping_words.has(piece.key) }

pub fn looks_like_verb(word: Str) -> Bool { word.ends_with("ed") or irregular_verbs.has(word) }

pub fn is_verb_form(piece: Piece) -> Bool { is_helping_word(piece) or looks_like_verb(piece.key) }

// "Won't" is split into "wo" and "not".
pub fn is_modal(piece: Piece) -> Bool { piece.key is "would" | "will" | "wo" }

pub fn is_adverb(piece: Piece) -> Bool {
  piece.key is "then" | "also" | "later" | "again" | "both" | "each" | "soon" | "afterward"
      | "afterwards" | "thereafter"
    or piece.key.ends_with("ly")
}

pub fn is_article(piece: Piece) -> Bool { piece.key is "the" | "a" | "an" | "its" | "this" }

pub fn is_preposition(piece: Piece) -> Bool {
  piece.key is "in" | "at" | "during" | "within" | "by" | "of" | "to" | "from" | "with" | "on"
    | "for"
}

// These lead to what was said or asked.
pub fn opens_content(piece: Piece) -> Bool { piece.key is "that" | "whether" | "if" | "why" }

pub fn stands_for_all(piece: Piece) -> Bool {
  piece.who() == :everyone
    or piece.key is "all" | "every" | "everyone" | "everybody" | "whole" | "entire" | "rest"
      | "others"
}

pub fn is_clock_time(piece: Piece) -> Bool { starts_with_digit(piece.key) or piece.key == "noon" }

pub fn is_council(piece: Piece) -> Bool {
  piece.key.ends_with("council") or piece.key.starts_with("plenary")
}

// A panel or a commission counts as one, but a commissioner doesn't.
pub fn is_committee(piece: Piece) -> Bool {
  if piece.key.contains("committee") { return true }
  for word in piece.key.split(' ') {
    if word is "panel" | "panels" | "commission" | "commissions" { return true }
  }

  false
}

pub fn is_party_office(word: Str) -> Bool { word is "leader" | "whip" | "convener" }
