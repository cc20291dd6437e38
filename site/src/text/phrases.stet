// The phrases that are recognized, as the volunteer has adjusted them.
import json { Json }

import ./cues { Cue, usual_phrases }
import ./tokens { phrase_key }

// Only the lists that were changed are kept, so the others follow any later version of the page.
pub type Phrasebook { changed: Map<Cue, List<Text>> = Map() }
pub Phrasebook is Json

pub fn Phrasebook.new() -> Phrasebook { Phrasebook {} }

pub fn Phrasebook.is_usual(self) -> Bool { @changed.is_empty() }

pub fn Phrasebook.phrases(self, cue: Cue) -> List<Text> {
  if @changed.get(cue) is some(phrases) { phrases } else { usual_phrases(cue) }
}

// A phrase has just one meaning, so these are taken away from any other cue that has them.
pub fn Phrasebook.set(edit self, cue: Cue, phrases: [Text]) {
  var keys = Set<Text>(), kept = List<Text>()
  for phrase in phrases {
    key = phrase_key(phrase)
    if not key.is_empty() and keys.add(key) { kept.push(phrase.trim()) }
  }

  for other in Cue.all {
    @store(other, @phrases(other).filter(phrase => not keys.has(phrase_key(phrase))))
  }

  @store(cue, kept)
}

pub fn Phrasebook.teach(edit self, cue: Cue, phrase: Str) {
  @set(cue, @phrases(cue) + ["{phrase}"])
}

fn Phrasebook.store(edit self, cue: Cue, take phrases: List<Text>) {
  if phrases == usual_phrases(cue) {
    _ = @changed.swap_remove(cue)
  } else {
    @changed[cue] = phrases
  }
}
