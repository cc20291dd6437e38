// Compares the clock times of arrivals, departures and votes with the order that they're written
// in.
import ./flags { Flag }
import ./record { Record }
import ./written { is_in_doubt, is_out_of_order }

// The time of the vote on a `question`, or else of an arrival or a departure. `sitting` tells apart
// the meetings in one text.
pub data Stamp { question: Int?, minute: Int, sentence: Int, sitting: Int }

// `stamps` are in the order in which they're written.
pub fn with_time_doubts(record: Record, stamps: [Stamp]) -> Record {
  claim result.question == record.question
  claim is_in_doubt(result.doubts)
    == (is_in_doubt(record.doubts) or is_out_of_order(stamps, record.question))

  Record { ..record, doubts: record.doubts + doubt_times(stamps, record.question) }
}

fn doubt_times(stamps: [Stamp], question: Int) -> List<Flag> {
  claim is_in_doubt(result) == is_out_of_order(stamps, question)

  var doubts = List<Flag>()
  for at, vote in stamps {
    if vote.question != question { continue }

    clash = stamps[..at].last_where(
      door => is_at_same_meeting(door, vote) and door.minute > vote.minute
    )
      else stamps[at..].first_where(
        door => is_at_same_meeting(door, vote) and door.minute < vote.minute
      )
    if clash is some(door) {
      doubts.push(Flag { problem: :unclear_timing, sentence: door.sentence })
    }
  }

  doubts
}

fn is_at_same_meeting(door: Stamp, vote: Stamp) -> Bool {
  door.question is none and door.sitting == vote.sitting
}
