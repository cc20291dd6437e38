// Reads the clock times of arrivals, departures and results, as minutes of the day.
import ./pieces { Clause, Piece }
import ./reading { Passage, Reading }
import ./statements { Finding }
import ./words { is_helping_word }

pub fn is_result(finding: Finding) -> Bool {
  finding.statement is :vote(:outcome(_) | :score(_) | :unanimous)
}

// "Absent from 10:00" tells of a departure too.
fn is_movement(clause: Clause, finding: Finding) -> Bool {
  piece = clause.at(finding.at)
  begins = piece.cue() == :absent and clause.at(finding.at + 1).key is "from" | "after"
  finding.statement is :attendance(_, _)
    and (piece.cue() == :arrived or piece.is_departure() or begins)
}

// Returns none of an official's, whose coming or going changes nothing.
pub fn movement_times(reading: Reading, passage: Passage, finding: Finding) -> List<Int> {
  is_of_members =
    finding.statement is :attendance(_, people) and people.any(who => who != :outsider)
  if not is_of_members or not is_movement(passage.clause, finding) { return [] }
  times_of(reading, passage, [finding])
}

pub fn result_times(reading: Reading, passage: Passage) -> List<Int> {
  times_of(reading, passage, passage.findings.filter(is_result))
}

// An event with no time of its own has those of its sentence, other than in quoted words.
fn times_of(reading: Reading, passage: Passage, events: [Finding]) -> List<Int> {
  own = events.flat_map(event => own_times(passage, event.at))
  if not own.is_empty() { return own }
  reading.passages.flat_map(other => times_between(other.clause, 0, other.quoted_at))
}

// Returns the times on this event's side of the joints that part it from those around it.
fn own_times(passage: Passage, at: Int) -> List<Int> {
  clause = passage.clause
  (start, end) = if at < passage.quoted_at {
    (0, passage.quoted_at)
  } else {
    (passage.quoted_at, clause.pieces.size)
  }

  events = passage.findings
    .filter(
      finding => start <= finding.at < end and (is_result(finding) or is_movement(clause, finding))
    )
    .map(finding => finding.at)
  from = events.filter(other => other < at).max().map(other => end_of_event(clause, other, at))
  to = events.filter(other => other > at).min().map(other => end_of_event(clause, at, other))
  times_between(clause, from else start, to else end)
}

// Returns the place where the words of the event at `first` give way to those of the `second`.
fn end_of_event(clause: Clause, first: Int, second: Int) -> Int {
  places = List.filled_by(second - first, step => first + step + 1)
  places.min_by(at => joint_rank(clause, at, second)) else second
}

// The lowest is the likeliest place for one event's words to end.
fn joint_rank(clause: Clause, at: Int, next_event: Int) -> Int {
  match clause.at(at).key {
    ";" | "but" => 0
    "and" if clause.at(at - 1).key == "," => 0
    "and" | "after" | "before" | "when" | "while" => 1
    "," => 2
    else => if at == next_event { 3 } else { 4 }
  }
}

fn times_between(clause: Clause, start: Int, end: Int) -> List<Int> {
  var times = List<Int>()
  for at in start..end {
    if time_at(clause, at) is some(time) and not is_of_something_else(clause, at) {
      times.push(time)
    }
  }

  times
}

// Finds "until 11:00", "a 2:00 flight" and "the motion to start buses at 7:00 passed".
fn is_of_something_else(clause: Clause, at: Int) -> Bool {
  if clause.at(at - 1).key is "until" | "till" | "a" | "an" { return true }

  next = clause.skip(at, 1, piece => is_helping_word(piece) or piece.key is "a" | "p" | "m" | ".")
  clause.at(next).is_outcome() and any link in 0..at {
    clause.at(link).key == "to" and clause.at(link - 1).is_question()
  }
}

// Reads "10:00", "10.30 a.m.", "3pm", "eleven o'clock", "at 11" and "noon".
fn time_at(clause: Clause, at: Int) -> Int? {
  piece = clause.at(at)
  if piece.key == "noon" { return 12 * 60 }

  key = if piece.count() is some(count) { "{count}" } else { piece.key }
  size = key.bytes.skip(0, clock_digits)
  if size == 0 { return none }

  parts = key[..size].replace(".", ":").split_text(":").map(part => part.parse_digits(10))
  (hour, minute) = (try parts[0], if parts.size > 1 { try parts[1] } else { 0 })
  if hour > 24 or minute > 59 { return none }

  unit = unit_after(clause, at, key[size..])
  if unit is "am" | "pm" {
    return (hour % 12 + if unit == "pm" { 12 } else { 0 }) * 60 + minute
  }

  is_time = key.has(':')
    or unit == "oclock"
    or (clause.at(at - 1).key == "at" and size == key.size and may_follow_time(clause.at(at + 1)))
  if not is_time { return none }

  // No council sits before seven in the morning.
  (if 1 <= hour <= 6 { hour + 12 } else { hour }) * 60 + minute
}

const clock_digits = ascii_set("0123456789:.")

// Returns the word after a number, with no stop in "a.m.". `joined` has any letters that were
// written with no space before them.
fn unit_after(clause: Clause, at: Int, joined: Str) -> Text {
  last = if joined.is_empty() { at + 1 } else { at }
  word = if joined.is_empty() { clause.at(last).first_word() } else { joined }
  if (clause.at(last + 1).key, clause.at(last + 2).key) == (".", "m") { "{word}m" } else { word }
}

// Tells "arrived at 11" from "approved at 5 percent".
fn may_follow_time(piece: Piece) -> Bool {
  piece.key != "%"
    and (piece.kind is :mark | :name(_) | :cue(_) or piece.key is "and" | "the" | "it")
}
