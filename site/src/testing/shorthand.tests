// Sums up a meeting in a form that a test can spell out, with a letter for each member in each
// vote.
import ../counting/ballots { Ballot }
import ../meeting/flags { Problem, Severity }
import ../meeting/meeting { Meeting }

// A recorded vote is a capital, and a deduced one is in lower case.
pub table letter(ballot: Ballot) -> Text {
  :recorded(:yes)     => "Y"
  :recorded(:no)      => "N"
  :recorded(:abstain) => "A"
  :recorded(:no_vote) => "X"
  :deduced(:yes)      => "y"
  :deduced(:no)       => "n"
  :deduced(:abstain)  => "a"
  :deduced(:no_vote)  => "x"
  :absent             => "-"
  :unknown            => "?"
}

pub fn letters(meeting: Meeting) -> List<Text> {
  meeting.votes.map(vote => vote.reckoning.ballots.map(letter).join(""))
}

// The letters of each vote, and each flag's problem and sentence.
pub fn answers(meeting: Meeting) -> (Text, List<(Problem, Int)>) {
  (letters(meeting).join(" "), meeting.flags.map(flag => (flag.problem, flag.sentence)))
}

// The letters of each vote, and each flag's severity and sentence.
pub fn graded(meeting: Meeting) -> (Text, List<(Severity, Int)>) {
  (letters(meeting).join(" "), meeting.flags.map(flag => (flag.problem.severity, flag.sentence)))
}

// The same, and then the sentences that are underlined.
pub fn marked(meeting: Meeting) -> (Text, List<(Severity, Int)>, List<Int>) {
  (ballots, flags) = graded(meeting)
  (
    ballots,
    flags,
    meeting.readings
      .filter(reading => reading.is_underlined)
      .map(reading => reading.sentence.number),
  )
}

pub fn questions(meeting: Meeting) -> List<Text> {
  meeting.votes.map(vote => meeting.agenda.full_name(vote.record.question))
}
