// Turns the records into votes once all the minutes have been read, and lists what's flagged.
import ../reading/reading { Reading }
import ./agenda { Agenda }
import ./flags { Flag }
import ./party_votes { with_party_votes_settled }
import ./record { LosingOrder, Record }
import ./timeline { Stamp, with_time_doubts }
import ./votes { Vote, settle }
import ./written {
  has_room_doubts, is_as_written, is_in_doubt, is_out_of_order, parties_give_way, parties_pass_over,
}

pub fn settle_all(
  records: [Record],
  readings: [Reading],
  stamps: [Stamp],
  order: LosingOrder,
) -> List<Vote> {
  proved require every record in records { has_room_doubts(record) }
  claim every at, vote in result {
    vote.number == at + 1 and is_as_written(vote.reckoning.tally, vote.record, order)
  }

  claim every vote in result {
    if vote.room.is_in_question() { is_in_doubt(vote.flags) }
  }

  claim every vote in result {
    if is_out_of_order(stamps, vote.record.question) { is_in_doubt(vote.flags) }
  }

  claim every vote in result {
    parties_give_way(vote.record.namings, vote.room.places) and parties_pass_over(vote.record)
  }

  var votes = List<Vote>()
  for record in records.sorted_by(record => record.taken?.sentence else 0) {
    taken = record.taken else continue
    if record.outcome == :withdrawn and record.figures.is_empty() { continue }
    complete = with_party_votes_settled(with_time_doubts(record, stamps), taken.room, readings)
    votes.push(settle(votes.size + 1, complete, taken, order))
  }

  votes
}

// Notes each amendment that has no motion, and each question that has no result.
pub fn find_loose_ends(agenda: Agenda, records: Map<Int, Record>) -> List<Flag> {
  var flags = List<Flag>()
  for id, question in agenda.questions {
    sentence = question.sentence
    if question.proposal.kind == :amendment and question.parent is none {
      flags.push(Flag { problem: :no_motion, sentence })
    }

    if records.get(id)?.taken is none { flags.push(Flag { problem: :no_result, sentence }) }
  }

  flags
}

// Returns each flag once, with the gravest first.
pub fn gather_flags(on_room: [Flag], votes: [Vote], loose_ends: [Flag]) -> List<Flag> {
  claim every vote in votes {
    every flag in vote.flags { result.has(flag) }
  }

  flags = on_room + votes.flat_map(vote => vote.flags) + loose_ends
  Set.of(flags).keys().sorted_by(flag => (Int(flag.problem.severity), flag.sentence))
}
