// A passage that comes with a vote, or just after it, may say who was in the room for that vote.
// So may a later arrival.
import ../reading/pieces { Who, sure_members }
import ../reading/reading { Passage, Reading }
import ./flags { Flag }
import ./record { Record }
import ./room { Change, Place, Room }
import ./written { has_room_doubts }

// `doubts` are those about the room once the passage has been taken into account.
pub fn apply_hindsight(edit record: Record, reading: Reading, passage: Passage, doubts: [Flag]) {
  claim if has_room_doubts(old record) { has_room_doubts(record) }

  sentence = reading.sentence.number
  is_about_later = looks_ahead(passage)
  for finding in passage.findings {
    is_on_attendance = passage.clause.at(finding.at).cue() is some(:present | :absent)
    match finding.statement {
      :attendance(_, [:outsider]) => {}
      :headcount(_, _) => record.doubts.extend(doubts)
      :attendance(_, _) if passage.is_roll(finding) => record.doubts.extend(doubts)
      :attendance(:absent, people) if not is_about_later => {
        // "Absent after a fall" gives a reason, but "absent after a quarrel" may give a time.
        if not passage.has_word(["after"]) {
          backdate(edit record, :absent, sure_members(people), sentence)
        } else if not people.all(who => is_known_to_be_out(record, who)) {
          record.doubts.push(Flag { problem: :unclear_timing, sentence })
        }

        record.doubts.extend(doubts)
      }
      :attendance(:arrived | :left | :maybe_left, _)
        if is_in_past(passage, finding.at)
          or may_be_out_of_order(reading, record)
          or (passage.clause.at(finding.at).is_boycott() and not is_about_later) =>
            record.doubts.push(Flag { problem: :unclear_timing, sentence })
      :attendance(:maybe_left | :not_all_present, _) if is_on_attendance and not is_about_later =>
        record.doubts.extend(doubts)
      else => {}
    }
  }
}

// The roll at the top often lists the latecomers too. So if someone arrives whose place was already
// inside, they may have missed any vote since they were placed there.
pub fn doubt_early_presence(edit record: Record, arrivals: [(Int, Place)], sentence: Int) {
  taken = record.taken else return
  was_counted = arrivals.any(
    ((member, place)) => place.whereabouts == :inside and taken.room.places[member] == place
  )
  if was_counted {
    record.doubts.push(Flag { problem: :unclear_timing, sentence })
  }
}

// If someone came or went between a vote's result and a later figure, either may be when it was
// taken. What the figure's own sentence says of the room is left to `apply_hindsight`, and the end
// of an absence for this vote is no change.
pub fn doubt_changed_room(edit record: Record, room: Room, sentence: Int) {
  claim if has_room_doubts(old record) { has_room_doubts(record) }

  taken = record.taken else return
  has_changed = any member, place in room.places {
    place.sentence != sentence
      and not (place.whereabouts == :unconfirmed
        and place.sentence == taken.room.places[member].sentence)
      and (place.whereabouts == :outside) != (taken.room.presence(member) == :absent)
  }

  if has_changed {
    record.doubts.push(Flag { problem: :unclear_timing, sentence })
  }

  for member, place in room.places {
    if place.whereabouts == :unconfirmed and place.sentence is some(cause) {
      backdate(edit record, :unread, [member], cause)
    }
  }
}

// Applies a change that's written after a vote to the room in which it was taken.
pub fn backdate(edit record: Record, change: Change, members: [Int], sentence: Int) {
  proved require change is :absent | :unread | :voted
  claim if has_room_doubts(old record) { has_room_doubts(record) }

  for member in members {
    if edit record.taken is some(taken) { taken.room.apply(change, member, sentence) }
  }
}

// A line such as "Absent: Wu" is a part of the vote above it, so the line after it may be too.
pub fn lists_attendance(passage: Passage) -> Bool {
  not looks_ahead(passage)
    and passage.findings.any(
      finding => finding.statement is :attendance(:absent, _) | :headcount(_, _)
        or passage.is_roll(finding)
    )
}

// Finds "for the rest of the meeting", "after the vote" and "after 10:20".
pub fn looks_ahead(passage: Passage) -> Bool {
  if passage.has_word(["rest", "remainder", "next", "thereafter"]) { return true }

  clause = passage.clause
  after = clause.pieces.find_where(piece => piece.key == "after") else return false
  event = clause.at(clause.skip(after, 1, piece => piece.key == "the"))
  event.is_vote_word()
    or event.is_question()
    or event.key.has(':')
    or event.key is "this" | "that" | "recess" | "break" | "lunch" | "noon"
}

fn is_known_to_be_out(record: Record, who: Who) -> Bool {
  if who is :member(member) and record.taken is some(taken) {
    taken.room.presence(member) == :absent
  } else {
    who == :outsider
  }
}

// Finds "Wu had left" and "Wu having already left".
fn is_in_past(passage: Passage, at: Int) -> Bool {
  passage.clause.pieces[..at].last_items(2).any(piece => piece.key is "had" | "having")
}

// "After Wu left, it passed" is in order, but "It passed after Wu left" is not.
fn may_be_out_of_order(reading: Reading, record: Record) -> Bool {
  keys = reading.passages.flat_map(passage => passage.clause.pieces.map(piece => piece.key))
  if keys.any(key => key is "before" | "prior" | "earlier" | "during") { return true }

  record.taken?.sentence == reading.sentence.number and keys[1..].has("after")
}
