// Decides whether plain words may be read in place of a sentence.
import ../text/sentences { Sentence }
import ../text/tokens { tokenize }

pub type Refusal = blank | several_sentences

pub fn Refusal.reason(self) -> Text {
  match self {
    :blank => "The words are blank."
    :several_sentences => "The words are more than one sentence."
  }
}

// Returns the text of the one sentence that the words were split into.
pub fn only_sentence(sentences: [Sentence]) -> Text {
  if sentences.all(sentence => tokenize(sentence.text).is_empty()) { fail Refusal.blank }
  [only] = sentences else fail Refusal.several_sentences
  only.text
}
