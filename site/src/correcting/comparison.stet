// Compares two readings of the same minutes, vote by vote.
import ../counting/ballots { Ballot }
import ../meeting/meeting { Meeting }
import ../meeting/votes { Vote }

// The same vote in the other reading, if that has it.
pub data Counterpart { vote: Vote? }

pub type Uncorrected = ballot(Ballot) | no_such_vote

// Returns what the other reading gives a member, unless it has the same vote and basis.
pub fn Counterpart.difference(self, vote: Vote, member: Int) -> Uncorrected? {
  other = @vote else return :no_such_vote
  if other.ballot(member) == vote.ballot(member) { none } else { :ballot(other.ballot(member)) }
}

// The grounds for a match, from the best to the last resort. One sentence may have several results,
// as of an amendment and its motion.
type Ground = result_and_kind | result | any_sentence

// Returns, for each vote, the place of its match among the other meeting's. None is used twice.
pub fn pair_votes(meeting: Meeting, other: Meeting) -> List<Int?> {
  var partners = List<Int?>.filled(meeting.votes.size, none)
  var is_taken = List.filled(other.votes.size, false)
  for ground in Ground.all {
    for at, vote in meeting.votes {
      if partners[at] is not none { continue }
      for place, candidate in other.votes {
        if not is_taken[place] and is_match(ground, meeting, vote, other, candidate) {
          (partners[at], is_taken[place]) = (place, true)
          break
        }
      }
    }
  }

  partners
}

fn is_match(ground: Ground, meeting: Meeting, vote: Vote, other: Meeting, candidate: Vote) -> Bool {
  (record, theirs) = (vote.record, candidate.record)
  has_same_result = record.decided_in is not none and record.decided_in == theirs.decided_in
  match ground {
    :result_and_kind => has_same_result
      and meeting.agenda.questions[record.question].proposal.kind
        == other.agenda.questions[theirs.question].proposal.kind
    :result => has_same_result
    :any_sentence => record.sentences.any(sentence => theirs.sentences.has(sentence))
  }
}
