// Reads back the files that a volunteer would download for an invented meeting.
import csv
import json

import ../../report/rows { Row, rows_of, to_csv, to_json }
import ../../testing/five { five, whole_meeting }
import ./accounts { Account }
import ./whole_meetings { Plan }

table words_for(letter: Str) -> (Text, Text) {
  "Y"  => ("yes", "recorded")
  "N"  => ("no", "recorded")
  "A"  => ("abstained", "recorded")
  "X"  => ("did not vote", "recorded")
  "y"  => ("yes", "deduced")
  "n"  => ("no", "deduced")
  "a"  => ("abstained", "deduced")
  "x"  => ("did not vote", "deduced")
  "-"  => ("absent", "recorded")
  else => ("unknown", "unknown")
}

fn tally_words(account: Account) -> Text {
  if account.unanimous is not none { return "unanimous" }
  sides = ["in favor", "against", "abstaining"]
  account.counts.map(((side, count)) => "{count} {sides[Int(side)]}").join(", ")
}

fn chief_sentence(account: Account, member: Int, letter: Str) -> Int? {
  named_in = account.names.filter(name => name.member == member).map(name => name.sentence).min()
  placed_in = account.people[member].told_in
  if letter == "-" { return placed_in }
  if named_in is not none { return named_in }
  if letter == "X" { placed_in } else { account.tally_sentence }
}

test "each exported row has its member's vote, and the sentences behind it" (plan: Plan) {
  (minutes, accounts) = plan.write()
  meeting = whole_meeting(minutes)
  rows = json.decode<List<Row>>(to_json(rows_of(meeting)))
  expect rows.size == accounts.size * five.size

  for at, account in accounts {
    letters = account.letters()
    for member, person in five {
      (row, letter) = (rows[at * five.size + member], letters[member..=member])
      expect (row.vote_number, row.question) == (at + 1, account.question)
      expect (row.member, row.party) == (person.name, person.party)
      expect row.outcome == if account.has_passed { "passed" } else { "failed" }
      expect row.tally == tally_words(account)
      expect (row.vote, row.basis) == words_for(letter)
      expect row.flags.any(flag => flag.starts_with("Contradiction")) == account.is_contradictory()

      expect (minutes, some(row.sentence_number))
        == (minutes, chief_sentence(account, member, letter))
      expect row.sentence == meeting.readings[row.sentence_number - 1].sentence.text

      // A deduction rests on every name in the vote, and on where everyone was.
      if row.basis != "deduced" { continue }
      grounds =
        account.names.map(name => name.sentence) + account.people.filter_map(other => other.told_in)
      expect grounds.all(
        sentence => sentence == row.sentence_number or row.also_cites.has(sentence)
      )
    }
  }
}

test "the CSV file says what the JSON file does" (plan: Plan) {
  rows = rows_of(whole_meeting(plan.write().0))
  lines = csv.rows(to_csv(rows), ',')
  expect lines.size == rows.size + 1
  for at, row in rows {
    cells = Map.of(
      List.filled_by(lines[0].size, column => column),
      column => (lines[0][column], lines[at + 1][column]),
    )
    expect cells.size == 15 and lines[at + 1].size == 15
    for (column, value) in [
      ("vote_number", "{row.vote_number}"),
      ("question", row.question),
      ("title", row.title),
      ("outcome", row.outcome),
      ("tally", row.tally),
      ("member", row.member),
      ("party", row.party),
      ("vote", row.vote),
      ("basis", row.basis),
      ("sentence_number", "{row.sentence_number}"),
      ("sentence", row.sentence),
      ("also_cites", row.also_cites.map(number => "{number}").join("; ")),
      ("flags", row.flags.join(" ")),
      ("uncorrected", ""),
      ("corrections", ""),
    ] {
      expect cells.get(column) == value
    }
  }
}
