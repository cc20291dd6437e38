// A passage that comes with a vote, or just after it, may say who was in the room for that vote.
// So may a later arrival.
import ../reading/pieces { Who }
import ../reading/reading { Passage, Reading }
import ./flags { Flag }
import ./record { Record }
import ./room { Room }
import ./written { has_room_doubts }

// `doubts` are those about the room once the passage has been taken into account.
pub fn apply_hindsight(edit record: Record, reading: Reading, passage: Passage, doubts: [Flag]) {
  claim if has_room_doubts(old record) { has_room_doubts(record) }

  sentence = reading.sentence.number
  is_about_later = looks_ahead(passage)
  for finding in passage.findings {
    is_on_attendance = passage.clause.at(finding.at).cue() is some(:present | :absent)
    match finding.statement {
      :attendance(_, [:outsider]) => {}
      :headcount(_, _) => record.doubts.extend(doubts)
      :attendance(_, _) if passage.is_roll(finding) => record.doubts.extend(doubts)
      :attendance(:absent, people) if not is_about_later => {
        // "Absent after a fall" gives a reason, but "absent after a quarrel" may give a time.
        if not passage.has_word(["after"]) {
          backdate_absence(edit record, people, sentence)
        } else if not people.all(who => is_known_to_be_out(record, who)) {
          record.doubts.push(Flag { problem: :unclear_timing, sentence })
        }

        record.doubts.extend(doubts)
      }
      :attendance(:arrived | :left | :maybe_left, _)
        if is_in_past(passage, finding.at) or may_be_out_of_order(reading, record) =>
          record.doubts.push(Flag { problem: :unclear_timing, sentence })
      :attendance(:maybe_left | :not_all_present, _) if is_on_attendance and not is_about_later =>
        record.doubts.extend(doubts)
      else => {}
    }
  }
}

// The roll at the top often lists the latecomers too. So if someone arrives whom `room` already
// has inside, they may have missed any vote since they were placed there.
pub fn doubt_early_presence(edit record: Record, room: Room, arrivals: [Who], sentence: Int) {
  taken = record.taken else return
  was_counted = arrivals.any(
    who => who is :member(member)
      and room.places[member].whereabouts == :inside
      and taken.room.places[member] == room.places[member]
  )
  if was_counted {
    record.doubts.push(Flag { problem: :unclear_timing, sentence })
  }
}

// If someone came or went between a vote's result and a later figure, either may be when it was
// taken. What the figure's own sentence says of the room is left to `apply_hindsight`.
pub fn doubt_changed_room(edit record: Record, room: Room, sentence: Int) {
  taken = record.taken else return
  has_changed = any member, place in room.places {
    place.sentence != sentence
      and (place.whereabouts == :outside) != (taken.room.presence(member) == :absent)
  }

  if has_changed {
    record.doubts.push(Flag { problem: :unclear_timing, sentence })
  }
}

// A line such as "Absent: Wu" is a part of the vote above it, so the line after it may be too.
pub fn lists_attendance(passage: Passage) -> Bool {
  not looks_ahead(passage)
    and passage.findings.any(
      finding => finding.statement is :attendance(:absent, _) | :headcount(_, _)
        or passage.is_roll(finding)
    )
}

// Finds "for the rest of the meeting", "after the vote" and "after 10:20".
pub fn looks_ahead(passage: Passage) -> Bool {
  if passage.has_word(["rest", "remainder", "next", "thereafter"]) { return true }

  clause = passage.clause
  after = clause.pieces.find_where(piece => piece.key == "after") else return false
  event = clause.at(clause.skip(after, 1, piece => piece.key == "the"))
  event.is_vote_word()
    or event.is_question()
    or event.key.has(':')
    or event.key is "this" | "that" | "recess" | "break" | "lunch" | "noon"
}

fn is_known_to_be_out(record: Record, who: Who) -> Bool {
  if who is :member(member) and record.taken is some(taken) {
    taken.room.presence(member) == :absent
  } else {
    who == :outsider
  }
}

fn backdate_absence(edit record: Record, people: [Who], sentence: Int) {
  for who in people {
    if who is :member(member) and edit record.taken is some(taken) {
      taken.room.apply(:absent, member, sentence)
    }
  }
}

// Finds "Wu had left" and "Wu having already left".
fn is_in_past(passage: Passage, at: Int) -> Bool {
  passage.clause.pieces[..at].last_items(2).any(piece => piece.key is "had" | "having")
}

// "After Wu left, it passed" is in order, but "It passed after Wu left" is not.
fn may_be_out_of_order(reading: Reading, record: Record) -> Bool {
  keys = reading.passages.flat_map(passage => passage.clause.pieces.map(piece => piece.key))
  if keys.any(key => key is "before" | "prior" | "earlier" | "during") { return true }

  record.taken?.sentence == reading.sentence.number and keys[1..].has("after")
}
