import ../meeting/meeting { reconstruct }
import ../testing/desk { applause, exit_and_two_votes, reworded, silenced, with_meanings }
import ../testing/five { meeting_on_fares }
import ../text/roster { parse_roster }

fn exported(minutes: Str) -> List<Row> {
  rows_of(
    reconstruct(minutes, parse_roster("Lin Mei-hua, Harbor\nWu Tsung-han\nHsu Chia-hao").members)
  )
}

test "each row is labeled, and cites its sentence" {
  rows =
    exported("Absent: Hsu\nMotion 1: Fares\nIt failed 1-1.\nWu voted no.\nMotion 2 passed 3-0.")
  expect to_csv(rows).starts_with("\u{feff}")
  expect csv.rows(to_csv(rows), ',')[..5].map(cells => cells.join("|")) == [
    "vote_number|question|title|outcome|tally|member|party|vote|basis|sentence_number|sentence|also_cites|flags|uncorrected|corrections",
    "1|Motion 1|Fares|failed|1 in favor, 1 against|Lin Mei-hua|Harbor|yes|deduced|3|It failed 1-1.|1; 4|||",
    "1|Motion 1|Fares|failed|1 in favor, 1 against|Wu Tsung-han||no|recorded|4|Wu voted no.||||",
    "1|Motion 1|Fares|failed|1 in favor, 1 against|Hsu Chia-hao||absent|recorded|1|Absent: Hsu||||",
    "2|Motion 2|Motion 2 passed 3-0|passed|3 in favor, 0 against|Lin Mei-hua|Harbor|unknown|unknown|5|Motion 2 passed 3-0.||"
      + "Contradiction: The tally leaves 3 votes without a name, but only 2 other members could have voted.||",
  ]
  expect json.decode<List<Row>>(to_json(rows)) == rows
}

test "a title can't run as a formula in a spreadsheet" {
  expect to_csv(exported("Motion 1: =SUM(A1)\nIt passed.")).contains(`,"'=SUM(A1)",`)
}

fn last_columns(meeting: Meeting) -> List<Text> {
  csv.rows(to_csv(rows_of(meeting)), ',')[1..].map(cells => cells[13..].join("|"))
}

test "a corrected row quotes the council, and gives the correction apart from that" {
  meeting = reworded(exit_and_two_votes, 3, "Wu left.")
  rows = json.decode<List<Row>>(to_json(rows_of(meeting)))
  for row in [rows[4], rows[9]] {
    expect (row.vote, row.sentence_number) == ("absent", 3)
    expect row.sentence == "Councilor Wu exited the chamber."
    expect (row.uncorrected, row.corrections) == ("unknown", ["3: “Wu left.”"])
  }

  // Tsai's No rests on sentence 6 alone.
  (cited, marked) = ("|3: “Wu left.”", "unknown|3: “Wu left.”")
  expect last_columns(meeting)
    == [cited, cited, cited, cited, marked, marked, marked, marked, "|", marked]
}

test "a correction is given where only the uncorrected ballot or its flags cite it" {
  (cited, marked) = ("|3: means nothing", "unknown|3: means nothing")
  expect last_columns(silenced(applause, 3))[..5] == [cited, marked, cited, cited, cited]
}

test "each correction is given once, in the order of the minutes" {
  meeting = with_meanings(
    meeting_on_fares("Wu exited. The motion won the day, 4:0. Tsai applauded."),
    [(5, :nothing), (4, :words("It passed 4-0.")), (3, :words("Wu left."))],
  )
  expect last_columns(meeting)[0] == "no such vote|3: “Wu left.”; 4: “It passed 4-0.”"
  expect last_columns(meeting)[4] == "no such vote|3: “Wu left.”"
}

test "`uncorrected` has the vote and its basis" {
  absence = reworded("Wu left. It passed 3-1. One member voted against.", 5, "Wu voted against.")
  expect rows_of(absence).map(row => row.uncorrected) == ["", "", "", "", "absent, recorded"]

  deduction = reworded("Wu spoke. It passed unanimously.", 3, "Wu left.")
  expect rows_of(deduction).map(row => row.uncorrected) == ["", "", "", "", "yes, deduced"]

  rows = rows_of(
    reworded("It passed 4-1, with Tsai and Wu opposed.", 3, "It passed 4-1, with Wu opposed.")
  )
  expect rows.map(row => row.uncorrected) == ["unknown", "unknown", "unknown", "no, recorded", ""]
  expect rows[0].flags.size == 2 and rows[0].flags.all(flag => flag.starts_with("Note: Without"))
}
