// Cuts a sentence into runs of text, to show which of its words were used and what for.
import ../reading/pieces { Piece }
import ../reading/reading { Passage, Reading, people_in }
import ../reading/statements { Statement }

pub type Tone = plain | member | doubtful | attendance | business | tally | yes | no

pub data Run { text: Text, tone: Tone }

pub fn runs_of(reading: Reading) -> List<Run> {
  text = reading.words()
  toned = reading.passages.flat_map(toned_pieces).sorted_by(((piece, _)) => piece.start)
  var runs = List<Run>(), reached = 0
  for (piece, tone) in toned {
    // A name that has brackets after it is in two passages.
    if piece.start < reached { continue }
    runs.push(Run { text: text[reached..piece.start], tone: :plain })
    runs.push(Run { text: text[piece.start..piece.end], tone })
    reached = piece.end
  }

  runs.push(Run { text: text[reached..], tone: :plain })
  runs.filter(run => not run.text.is_empty())
}

fn toned_pieces(passage: Passage) -> List<(Piece, Tone)> {
  var toned: List<(Piece, Tone)> =
    passage.findings.map(finding => (passage.clause.at(finding.at), tone_of(finding.statement)))
  people = passage.findings.flat_map(finding => people_in(finding.statement))
  for piece in passage.clause.pieces {
    who = piece.who() else continue
    if not people.has(who) or who is :outsider | :someone { continue }
    toned.push((piece, if who is :member(_) | :party(_) | :everyone { :member } else { :doubtful }))
  }

  toned
}

fn tone_of(statement: Statement) -> Tone {
  match statement {
    :attendance(_, _) | :headcount(_, _) | :adjourned => :attendance
    :proposed(_) | :taken_up(_) | :put_aside | :committee_vote(_) => :business
    :vote(:named(:yes, _) | :counted(:yes, _)) => :yes
    :vote(:named(:no, _) | :counted(:no, _) | :dissent(_)) => :no
    :vote(_) => :tally
    :hearsay(_, _) | :other_votes(_, _) | :remark => :doubtful
  }
}
