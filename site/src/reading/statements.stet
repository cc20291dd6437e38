// A statement is one fact that a clause gives.
import ../counting/evidence { Choice, Presence }
import ../meeting/agenda { Proposal }
import ../meeting/room { Change }
import ./pieces { Score, Who }
import ./subjects { Subject }

pub table Outcome | label: Str {
  passed          | "Passed"
  failed          | "Failed"
  withdrawn       | "Withdrawn or put off"
}

// A `dissent` holds what the words mean if the question passed, which may not be known yet.
pub type VoteFact =
  | outcome(Outcome)
  | score(Score)
  | counted(Choice, u16)
  | unanimous
  | consent
  | named(Choice, Subject)
  | dissent(VoteFact)

pub type Statement =
  | attendance(Change, List<Who>)
  | headcount(Presence, u16)
  | adjourned
  | proposed(Proposal)
  | taken_up(Proposal)
  | put_aside
  | vote(VoteFact)
  | hearsay(Choice, List<Who>)
  | other_votes(Choice, List<Who>)
  | committee_vote(has_tally: Bool)
  | remark

// `at` is the place in the clause of the phrase that gave the statement.
pub data Finding { statement: Statement, at: Int }
