// Finds the tallies that one sentence gives, and the numbers that it has, to compare with
// another's.
import ../counting/evidence { Choice }
import ../meeting/record { Figure, Record }
import ../meeting/teller { add_fact, read_dissents }
import ../reading/pieces { Piece, Score }
import ../reading/reading { Reading }
import ../reading/statements { Outcome, Statement, VoteFact }
import ../reading/voting { says_unanimous }
import ../text/numbers

// Returns a record for each vote in the sentence, as if nothing else were said of it. `result` is
// for one whose result is in another sentence.
pub fn records_in(reading: Reading, result: Outcome?) -> List<Record> {
  var records = List<Record>(), record = Record { question: 0 }
  for passage in reading.passages {
    facts = passage.findings.filter_map(finding => fact_in(finding.statement))
    if record.outcome is not none and facts.any(fact => fact is :outcome(_)) {
      records.push(replace(edit record, Record { question: 0 }))
    }

    for fact in facts { add_fact(edit record, fact, reading.sentence.number) }
  }

  record.outcome = record.outcome else result
  records.push(record)
  for edit finished in records { read_dissents(edit finished) }
  records
}

fn fact_in(statement: Statement) -> VoteFact? {
  if statement is :vote(fact) { fact } else { none }
}

// Returns the different numbers that each record gives to this side, in order. `may_turn` says that
// the seven of "failed seven to four" are against.
pub fn numbers_for(choice: Choice, records: [Record], may_turn: Bool) -> List<u16> {
  records.flat_map(record => {
    given = record.figures.filter_map(((figure, _)) => number_in(figure, choice, record, may_turn))
    Set.of(given).keys()
  })
}

fn number_in(figure: Figure, choice: Choice, record: Record, may_turn: Bool) -> u16? {
  match figure {
    :counted(side, count) => if side == choice { count } else { none }
    :unanimous => if (record.outcome, choice) is (some(:passed), :no) | (some(:failed), :yes) {
      0
    } else {
      none
    }
    :score(score) => {
      is_turned =
        may_turn and record.outcome is some(:failed | :withdrawn) and score.first > score.second
      match (choice, is_turned) {
        (:yes, false) | (:no, true) => score.first
        (:no, false) | (:yes, true) => score.second
        (:abstain, _) => score.third
        (:no_vote, _) => none
      }
    }
  }
}

pub fn count_unanimous(records: [Record]) -> Int {
  records.count(
    record => not record.is_by_consent and record.figures.any(((figure, _)) => figure == :unanimous)
  )
}

// Returns every number that was read as a part of a tally.
pub fn tally_numbers(reading: Reading) -> List<u16> {
  reading.statements().filter_map(fact_in).flat_map(fact => match fact {
    :score(score) => parts_of(score)
    :counted(_, count) | :dissent(:counted(_, count)) => [count]
    else => []
  })
}

fn parts_of(score: Score) -> List<u16> {
  [score.first, score.second] + (score.third.map(third => [third]) else [])
}

// Returns every number in the sentence, whether or not it was read.
pub fn written_numbers(reading: Reading) -> List<u16> {
  reading.passages.flat_map(passage => passage.clause.pieces.flat_map(numbers_within))
}

// A number may be a part of a word, as in "3:2", or of a run of capitals, as in "Won Three".
fn numbers_within(piece: Piece) -> List<u16> {
  if piece.kind is :score(score) { return parts_of(score) }
  if piece.count() is some(count) { return [count] }

  digits = piece.key.bytes.map(c => if c.is_digit() { c } else { ' ' })
  digits.words().list().filter_map(run => u16.of(try run.utf8_lossy().to_int()))
    + piece.key.words().list().filter(word => not word[0].is_digit()).filter_map(numbers.value_of)
}

// Counts the times that the sentence calls something unanimous, whether or not that was read.
pub fn count_said_unanimous(reading: Reading) -> Int {
  reading.passages.sum(
    passage => List
      .filled_by(passage.clause.pieces.size, at => at)
      .count(at => says_unanimous(passage.clause, at))
  )
}
