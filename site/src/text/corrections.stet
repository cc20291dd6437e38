// The volunteer's corrections, and how each finds its sentence again once the minutes are edited.
import json { Json }

import ./sentences { Sentence }

// What's read in place of a sentence.
pub type Meaning = words(Text) | nothing
pub Meaning is Json

// Of the `copies` sentences that have just this text, it's the one with `earlier` of them before
// it.
pub data Anchor { text: Text, earlier: Int, copies: Int }
pub Anchor is Json

pub data Correction { anchor: Anchor, meaning: Meaning }
pub Correction is Json

// The sentence is gone, or else the number of identical ones has changed.
pub type Lost = gone | recounted(copies: Int)

pub fn anchor_of(sentences: [Sentence], number: Int) -> Anchor {
  text = sentences[number - 1].text
  Anchor {
    text,
    earlier: sentences[..number - 1].count(sentence => sentence.text == text),
    copies: sentences.count(sentence => sentence.text == text),
  }
}

// Returns the number of the sentence.
pub fn Anchor.locate(self, sentences: [Sentence]) -> Int {
  var numbers = List<Int>()
  for at, sentence in sentences {
    if sentence.text == @text { numbers.push(at + 1) }
  }

  if numbers.is_empty() { fail Lost.gone }
  if numbers.size != @copies { fail Lost.recounted(numbers.size) }
  numbers.get(@earlier) else fail Lost.gone
}

// A sentence has one correction at most, so this takes the place of any that it had.
pub fn with_correction(corrections: [Correction], correction: Correction) -> List<Correction> {
  corrections.filter(other => other.anchor != correction.anchor) + [correction]
}
