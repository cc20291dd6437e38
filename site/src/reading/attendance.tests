import ../testing/small_council { small_lexicon }
import ./marking { mark_pieces }

fn said(text: Str, setting: Setting = :narrative) -> List<Statement> {
  clause = Clause { pieces: mark_pieces(text, small_lexicon()) }
  read_attendance(clause, setting).map(finding => finding.statement)
}

expect said("Present (2): Lin and Wu.")
  == [:attendance(:present, [:member(0), :member(1)]), :headcount(:present, 2)]

expect said("At 10:20 Councilor Wu left the chamber.") == [:attendance(:left, [:member(1)])]

expect said("Wu left and returned at noon.")
  == [:attendance(:left, [:member(1)]), :attendance(:untimed, [:member(1)])]

expect said("Speaker Kao presided without a vote.") == [:attendance(:silent_chair, [:member(4)])]
expect said("Four of the five members were present.") == [:headcount(:present, 4)]
expect said("Absent: none.") == [:headcount(:absent, 0)]
expect said("The meeting was adjourned at noon.") == [:adjourned]
expect said("The meeting was adjourned for lunch.") == []
expect said("All members present voted in favor.") == []

test "everyone is present but those who are excepted" {
  text = each("All members were present except Wu.", "All councilors except Wu were present.")
  expect said(text) == [:attendance(:absent, [:member(1)]), :attendance(:all_present, [:everyone])]
}

test "a departure that may not be one is neither trusted nor dropped" {
  expect said("Wu left a note.") == [:attendance(:maybe_left, [:member(1)])]
  expect said("that Wu had left", :talk) == [:attendance(:maybe_left, [:member(1)])]
  expect said("Left early: Wu") == [:attendance(:untimed, [:member(1)])]
  expect said("Wu arrived at 10:20", :aside) == [:attendance(:untimed, [:member(1)])]
}
