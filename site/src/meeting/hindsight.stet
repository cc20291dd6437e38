// A passage that comes with a vote, or just after it, may say who was in the room for that vote.
import ../reading/pieces { Who }
import ../reading/reading { Passage, Reading }
import ./flags { Flag }
import ./record { Record }

// `doubts` are those about the room once the passage has been taken into account.
pub fn apply_hindsight(edit record: Record, reading: Reading, passage: Passage, doubts: [Flag]) {
  sentence = reading.sentence.number
  looks_ahead = passage.has_word(["rest", "remainder", "next", "after", "thereafter"])
  for finding in passage.findings {
    match finding.statement {
      :attendance(_, [:outsider]) => {}
      :headcount(_, _) => record.doubts.extend(doubts)
      :attendance(:absent, people) if not looks_ahead => {
        backdate_absence(edit record, people, sentence)
        record.doubts.extend(doubts)
      }
      :attendance(:arrived | :left | :maybe_left, _)
        if is_in_past(passage, finding.at) or may_be_out_of_order(reading, record) =>
          record.doubts.push(Flag { problem: :unclear_timing, sentence })
      else => {}
    }
  }
}

fn backdate_absence(edit record: Record, people: [Who], sentence: Int) {
  for who in people {
    if who is :member(member) and edit record.taken is some(taken) {
      taken.room.apply(:absent, member, sentence)
    }
  }
}

// Finds "Wu had left" and "Wu having already left".
fn is_in_past(passage: Passage, at: Int) -> Bool {
  passage.clause.pieces[..at].last_items(2).any(piece => piece.key is "had" | "having")
}

// "After Wu left, it passed" is in order, but "It passed after Wu left" is not.
fn may_be_out_of_order(reading: Reading, record: Record) -> Bool {
  keys = reading.passages.flat_map(passage => passage.clause.pieces.map(piece => piece.key))
  if keys.any(key => key is "before" | "prior" | "earlier" | "during") { return true }

  record.taken?.sentence == reading.sentence.number and keys[1..].has("after")
}
