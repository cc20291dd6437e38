// Writes each vote with a letter for each member.
import ../counting/ballots { Ballot }
import ./meeting { Meeting }

// A recorded vote is a capital, and a deduced one is in lower case.
pub table letter(ballot: Ballot) -> Text {
  :recorded(:yes)     => "Y"
  :recorded(:no)      => "N"
  :recorded(:abstain) => "A"
  :recorded(:no_vote) => "X"
  :deduced(:yes)      => "y"
  :deduced(:no)       => "n"
  :deduced(:abstain)  => "a"
  :deduced(:no_vote)  => "x"
  :absent             => "-"
  :unknown            => "?"
}

pub fn letters(meeting: Meeting) -> List<Text> {
  meeting.votes.map(vote => vote.reckoning.ballots.map(letter).join(""))
}
