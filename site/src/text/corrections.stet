// The volunteer's corrections, and how each finds its sentence again once the minutes are edited.
import json { Json }

import ./sentences { Sentence }

// What's read in place of a sentence.
pub type Meaning = words(Text) | nothing
pub Meaning is Json

// Of the `copies` sentences that have just this text, it's the one with `earlier` of them before
// it.
pub data Anchor { text: Text, earlier: Int, copies: Int }
pub Anchor is Json

pub data Correction { anchor: Anchor, meaning: Meaning }
pub Correction is Json

// The sentence is gone, or else the number of identical ones has changed.
pub type Lost = gone | recounted(copies: Int)

pub fn anchor_of(sentences: [Sentence], number: Int) -> Anchor {
  text = sentences[number - 1].text
  Anchor {
    text,
    earlier: sentences[..number - 1].count(sentence => sentence.text == text),
    copies: sentences.count(sentence => sentence.text == text),
  }
}

pub spec fn Anchor.is_on(self, sentences: [Sentence], at: Int) -> Bool {
  sentences[at].text == @text
    and sentences[..at].count(sentence => sentence.text == @text) == @earlier
    and sentences.count(sentence => sentence.text == @text) == @copies
}

// Returns the number of the sentence.
pub fn Anchor.locate(self, sentences: [Sentence]) -> Int {
  // It's never a sentence with other words, nor another of the identical ones.
  claim if succeeds {
    1 <= result <= sentences.size and @is_on(sentences, result - 1)
  }

  var numbers = List<Int>()
  for at, sentence in sentences {
    invariant numbers.size == sentences[..at].count(other => other.text == @text)
    invariant every place, number in numbers {
      1 <= number <= at
        and sentences[number - 1].text == @text
        and sentences[..number - 1].count(other => other.text == @text) == place
    }

    if sentence.text == @text { numbers.push(at + 1) }
  }

  if numbers.is_empty() { fail Lost.gone }
  if numbers.size != @copies { fail Lost.recounted(numbers.size) }
  numbers.get(@earlier) else fail Lost.gone
}

// Leaves out the corrections whose sentences are lost.
pub fn meanings_by_number(corrections: [Correction], sentences: [Sentence]) -> Map<Int, Meaning> {
  claim every number, meaning in result {
    1 <= number <= sentences.size and any correction in corrections {
      correction.meaning == meaning and correction.anchor.is_on(sentences, number - 1)
    }
  }

  var meanings = Map<Int, Meaning>()
  for correction in corrections {
    number = correction.anchor.locate(sentences) catch _ { continue }
    meanings[number] = correction.meaning
  }

  meanings
}

// A sentence has one correction at most, so this takes the place of any that it had.
pub fn with_correction(corrections: [Correction], correction: Correction) -> List<Correction> {
  corrections.filter(other => other.anchor != correction.anchor) + [correction]
}
