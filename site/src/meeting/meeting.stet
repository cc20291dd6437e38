// Goes through the minutes in order, and returns all that can be reconstructed from them.
import ../correcting/comparison { Counterpart, Uncorrected }
import ../correcting/refusals { Refusal }
import ../counting/ballots { Ballot }
import ../reading/lexicon { Lexicon }
import ../reading/reading { Reading, sentences_in }
import ../text/phrases { Phrasebook }
import ../text/roster { Member }
import ../text/sentences { Sentence }
import ./agenda { Agenda }
import ./clerk { Clerk }
import ./doorkeeper { Movement }
import ./flags { Flag }
import ./record { LosingOrder }
import ./settling { find_loose_ends, gather_flags, settle_all }
import ./timeline { Stamp }
import ./votes { Vote }
import ./written {
  is_as_written, is_in_doubt, is_out_of_order, parties_give_way, parties_pass_over,
}

// `refusals` has the sentences whose corrections were refused, by their numbers. `counterparts` has
// one for each vote, unless the minutes were read with no corrections.
pub data Meeting {
  members: List<Member>,
  readings: List<Reading>,
  movements: List<Movement>,
  stamps: List<Stamp>,
  agenda: Agenda,
  votes: List<Vote>,
  withdrawn: List<Int>,
  flags: List<Flag>,
  refusals: Map<Int, Refusal> = Map(),
  counterparts: List<Counterpart>? = none,
}

// Returns what a ballot would have been with no corrections, if that's anything else.
pub fn Meeting.uncorrected(self, vote: Vote, member: Int) -> Uncorrected? {
  claim match @counterparts {
    none => result is none
    some(all) => match all[vote.number - 1].vote {
      none => result == :no_such_vote
      some(other) => if other.reckoning.ballots[member] == vote.reckoning.ballots[member] {
        result is none
      } else {
        result == :ballot(other.reckoning.ballots[member])
      }
    }
  }

  counterparts = try @counterparts
  counterparts[vote.number - 1].difference(vote, member)
}

pub fn Meeting.is_marked(self, vote: Vote, member: Int) -> Bool {
  @uncorrected(vote, member) is not none
}

// Returns the corrected sentences that a ballot or its vote's flags cite, with or without
// corrections.
pub fn Meeting.corrections_behind(self, vote: Vote, member: Int) -> List<Int> {
  counterparts = @counterparts else return []
  var cited = vote.citations(member) + vote.flags.map(flag => flag.sentence)
  if counterparts[vote.number - 1].vote is some(other) {
    cited += other.citations(member) + other.flags.map(flag => flag.sentence)
  }

  Set.of(cited.filter(number => @readings[number - 1].correction is not none)).keys().sorted()
}

pub fn Meeting.sentences(self) -> List<Sentence> { @readings.map(reading => reading.sentence) }

pub fn Meeting.sentence_text(self, number: Int) -> Str { @readings[number - 1].sentence.text }

pub fn Meeting.vote_on(self, question: Int) -> read Vote? {
  @votes.first_where(vote => vote.record.question == question)
}

pub fn Meeting.members_with(self, vote: Vote, ballot: Ballot) -> List<Int> {
  List
    .filled_by(@members.size, member => member)
    .filter(member => vote.reckoning.ballots.get(member) == ballot)
}

// These hold with corrections and without.
pub spec fn keeps_the_rules(meeting: Meeting, order: LosingOrder) -> Bool {
  every at, vote in meeting.votes {
    vote.number == at + 1
      and is_as_written(vote.reckoning.tally, vote.record, order)
      and parties_give_way(vote.record.namings, vote.room.places)
      and parties_pass_over(vote.record)
      // Nothing is deduced while it's unclear whether some member is in the room.
      and (not vote.room.is_in_question() or is_held_back(vote))
      // Nor in a vote whose time contradicts its written place among arrivals and departures.
      and (not is_out_of_order(meeting.stamps, vote.record.question) or is_held_back(vote))
      // The list under Flags leaves out nothing that's wrong with a vote.
      and every flag in vote.flags { meeting.flags.has(flag) }
  }
}

spec fn is_held_back(vote: Vote) -> Bool {
  is_in_doubt(vote.flags) and every ballot in vote.reckoning.ballots { ballot is not :deduced(_) }
}

pub fn reconstruct(
  minutes: Str,
  members: [Member],
  phrasebook: Phrasebook = Phrasebook(),
  order: LosingOrder = :unsettled,
) -> Meeting {
  claim result.members == members
  claim keeps_the_rules(result, order)

  lexicon = Lexicon(members, phrasebook)
  var clerk = Clerk(members.size), readings = List<Reading>()
  sentences = sentences_in(minutes, lexicon)
  for at, sentence in sentences {
    reading = clerk.read(sentence, lexicon, next: sentences.get(at + 1)?.text else "")
    clerk.take_down(reading)
    readings.push(reading)
  }

  conclude(clerk, members, readings, order)
}

// Makes the meeting from what the clerk has taken down of these readings.
pub fn conclude(
  take clerk: Clerk,
  members: [Member],
  take readings: List<Reading>,
  order: LosingOrder,
) -> Meeting {
  claim result.members == members and result.readings == old readings
  claim keeps_the_rules(result, order)

  clerk.finish()
  records = clerk.teller.records.values()
  votes = settle_all(records, readings, clerk.stamps, order)
  withdrawn = records.filter(record => record.outcome == :withdrawn).map(record => record.question)
  loose_ends = find_loose_ends(clerk.agenda, clerk.teller.records)
  flags = gather_flags(clerk.doorkeeper.flags, votes, loose_ends)
  Meeting {
    members,
    readings,
    movements: clerk.doorkeeper.movements,
    stamps: clerk.stamps,
    agenda: clerk.agenda,
    votes,
    withdrawn,
    flags,
  }
}
