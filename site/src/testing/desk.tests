// Corrects the minutes of the council of five.
import ../correcting/rereading { reread }
import ../meeting/meeting { Meeting }
import ../meeting/record { LosingOrder }
import ../text/corrections { Correction, Meaning, anchor_of }
import ../text/phrases { Phrasebook }
import ./five { meeting_on_fares }
import ./shorthand { letter }

// Each entry has a sentence's number.
pub fn with_meanings(
  uncorrected: Meeting,
  entries: [(Int, Meaning)],
  order: LosingOrder = :unsettled,
) -> Meeting {
  sentences = uncorrected.sentences()
  corrections =
    entries.map(((number, meaning)) => Correction { anchor: anchor_of(sentences, number), meaning })
  reread(uncorrected, corrections, Phrasebook(), order)
}

// The business that's given begins at sentence 3.
pub fn reworded(business: Str, number: Int, words: Str) -> Meeting {
  with_meanings(meeting_on_fares(business), [(number, :words(words))])
}

pub fn silenced(business: Str, number: Int) -> Meeting {
  with_meanings(meeting_on_fares(business), [(number, :nothing)])
}

pub const exit_and_two_votes = """
  Councilor Wu exited the chamber. The motion passed unanimously.
  Motion 2: Parks
  The motion passed 3-1, with Councilor Tsai opposed.
  """

pub const applause = """
  Councilor Chen applauded. The motion passed unanimously.
  Motion 2: Parks
  Councilor Wu applauded. The motion passed unanimously.
  """

// Writes each vote's ballots as they'd be with no corrections. An unmarked one is a dot, and one in
// a vote with no match is a star.
pub fn marks(meeting: Meeting) -> Text {
  meeting.votes
    .map(
      vote => List
        .filled_by(meeting.members.size, member => {
          match meeting.uncorrected(vote, member) {
            some(:ballot(ballot)) => letter(ballot)
            some(:no_such_vote) => "*"
            none => "."
          }
        })
        .join("")
    )
    .join(" ")
}
