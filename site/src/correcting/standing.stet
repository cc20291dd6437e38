// Says which corrections are in effect, and why the others are set aside.
import ../meeting/meeting { Meeting }
import ../text/corrections { Correction, Lost }
import ./refusals { Refusal }

pub type Cause = lost(Lost) | refused(Refusal)

pub fn Cause.message(self) -> Text {
  match self {
    :lost(:gone) => "Its sentence was changed or deleted."
    :lost(:recounted(copies)) =>
      "The number of sentences with just these words has changed, and is now {copies}."
    :refused(refusal) => "It would now be refused. {refusal.reason()}"
  }
}

pub data Entry { correction: Correction, sentence: Int?, set_aside: Cause? }

// `meeting` was read with these corrections. Those that are set aside come first.
pub fn entries_of(corrections: [Correction], meeting: Meeting) -> List<Entry> {
  if corrections.is_empty() { return [] }

  sentences = meeting.sentences()
  entries = corrections.map(correction => {
    number = correction.anchor.locate(sentences) catch lost {
      return Entry { correction, sentence: none, set_aside: :lost(lost) }
    }

    set_aside = meeting.refusals.get(number).map(refusal => Cause.refused(refusal))
    Entry { correction, sentence: number, set_aside }
  })

  entries.sorted_by(entry => (entry.set_aside is none, entry.sentence else 0))
}
