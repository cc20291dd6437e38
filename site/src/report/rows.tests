import ../meeting/meeting { reconstruct }
import ../text/roster { parse_roster }

fn exported(minutes: Str) -> List<Row> {
  rows_of(
    reconstruct(minutes, parse_roster("Lin Mei-hua, Harbor\nWu Tsung-han\nHsu Chia-hao").members)
  )
}

test "each row is labeled, and cites its sentence" {
  rows =
    exported("Absent: Hsu\nMotion 1: Fares\nIt failed 1-1.\nWu voted no.\nMotion 2 passed 3-0.")
  expect to_csv(rows).starts_with("\u{feff}")
  expect csv.rows(to_csv(rows), ',')[..5].map(cells => cells.join("|")) == [
    "vote_number|question|title|outcome|tally|member|party|vote|basis|sentence_number|sentence|also_cites|flags",
    "1|Motion 1|Fares|failed|1 in favor, 1 against|Lin Mei-hua|Harbor|yes|deduced|3|It failed 1-1.|1; 4|",
    "1|Motion 1|Fares|failed|1 in favor, 1 against|Wu Tsung-han||no|recorded|4|Wu voted no.||",
    "1|Motion 1|Fares|failed|1 in favor, 1 against|Hsu Chia-hao||absent|recorded|1|Absent: Hsu||",
    "2|Motion 2|Motion 2 passed 3-0|passed|3 in favor, 0 against|Lin Mei-hua|Harbor|unknown|unknown|5|Motion 2 passed 3-0.||"
      + "Contradiction: The tally leaves 3 votes without a name, but only 2 other members could have voted.",
  ]
  expect json.decode<List<Row>>(to_json(rows)) == rows
}

test "a title can't run as a formula in a spreadsheet" {
  expect to_csv(exported("Motion 1: =SUM(A1)\nIt passed.")).contains(`,"'=SUM(A1)",`)
}
