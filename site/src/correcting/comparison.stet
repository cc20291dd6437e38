// Compares two readings of the same minutes, vote by vote.
import ../counting/ballots { Ballot }
import ../meeting/meeting { Meeting }
import ../meeting/votes { Vote }

// The same vote in the other reading, if that has it.
pub data Counterpart { vote: Vote? }

pub type Uncorrected = ballot(Ballot) | no_such_vote

// Returns what the other reading gives a member, unless it has the same vote and basis.
pub fn Counterpart.difference(self, vote: Vote, member: Int) -> Uncorrected? {
  other = @vote else return :no_such_vote
  if other.ballot(member) == vote.ballot(member) { none } else { :ballot(other.ballot(member)) }
}

// The grounds for a match, from the best to the last resort. One sentence may have several results,
// as of an amendment and its motion.
type Ground = result_name_and_tally | result_and_kind | result | any_sentence

spec fn has_same_result(vote: Vote, other: Vote) -> Bool {
  vote.record.decided_in is not none and vote.record.decided_in == other.record.decided_in
}

spec fn shares_a_sentence(vote: Vote, other: Vote) -> Bool {
  any sentence in vote.record.sentences { other.record.sentences.has(sentence) }
}

pub spec fn overlaps(vote: Vote, other: Vote) -> Bool {
  has_same_result(vote, other) or shares_a_sentence(vote, other)
}

// Whether this ground is enough for a match, whatever the questions are.
spec fn is_enough(ground: Ground, vote: Vote, other: Vote) -> Bool {
  (ground == :result and has_same_result(vote, other))
    or (ground == :any_sentence and shares_a_sentence(vote, other))
}

// Each match overlaps its vote, and none is used twice.
spec fn is_pairing(partners: [Int?], meeting: Meeting, other: Meeting) -> Bool {
  partners.size == meeting.votes.size and every at, partner in partners {
    if partner is some(place) {
      0 <= place < other.votes.size
        and overlaps(meeting.votes[at], other.votes[place])
        and every another in 0..partners.size { another == at or partners[another] != partner }
    }
  }
}

// Returns, for each vote, the place of its match among the other meeting's.
pub fn pair_votes(meeting: Meeting, other: Meeting) -> List<Int?> {
  claim is_pairing(result, meeting, other)

  // A vote has no match only if each that it overlaps has another.
  claim every at, partner in result {
    every place, candidate in other.votes {
      if partner is none and overlaps(meeting.votes[at], candidate) { result.has(place) }
    }
  }

  var partners = List<Int?>.filled(meeting.votes.size, none)
  pair_on(:result_name_and_tally, meeting, other, edit partners)
  pair_on(:result_and_kind, meeting, other, edit partners)
  pair_on(:result, meeting, other, edit partners)
  pair_on(:any_sentence, meeting, other, edit partners)
  partners
}

fn pair_on(ground: Ground, meeting: Meeting, other: Meeting, edit partners: List<Int?>) {
  proved require is_pairing(partners, meeting, other)
  claim is_pairing(partners, meeting, other)
  claim every at, partner in old partners { partner is none or partners[at] == partner }
  claim every at, partner in partners {
    every place, candidate in other.votes {
      if partner is none and is_enough(ground, meeting.votes[at], candidate) { partners.has(place) }
    }
  }

  for at, vote in meeting.votes {
    if partners[at] is none {
      partners[at] = find_match(ground, meeting, vote, other, partners)
    }
  }
}

fn find_match(ground: Ground, meeting: Meeting, vote: Vote, other: Meeting, taken: [Int?]) -> Int? {
  claim if result is some(place) {
    0 <= place < other.votes.size and overlaps(vote, other.votes[place]) and not taken.has(place)
  }

  claim every place, candidate in other.votes {
    if result is none and is_enough(ground, vote, candidate) { taken.has(place) }
  }

  for place, candidate in other.votes {
    if is_match(ground, meeting, vote, other, candidate) and not taken.has(place) { return place }
  }

  none
}

fn is_match(ground: Ground, meeting: Meeting, vote: Vote, other: Meeting, candidate: Vote) -> Bool {
  (record, theirs) = (vote.record, candidate.record)
  if ground == :any_sentence {
    return record.sentences.any(sentence => theirs.sentences.has(sentence))
  }

  if record.decided_in is none or record.decided_in != theirs.decided_in { return false }

  question = meeting.agenda.questions[record.question].proposal
  their_question = other.agenda.questions[theirs.question].proposal
  is_same_kind = question.kind == their_question.kind
  match ground {
    :result_name_and_tally => is_same_kind
      and question.number == their_question.number
      and vote.reckoning.tally == candidate.reckoning.tally
    :result_and_kind => is_same_kind
    else => true
  }
}
