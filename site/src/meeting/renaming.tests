// A sentence is read alike whichever member it names.
import ../text/roster { parse_roster }
import ./five { marked, marked_on_fares }
import ./meeting { reconstruct }

const unanimous = "The motion passed unanimously."

test "a name in full is no deed" {
  expect marked_on_fares("Councilor Tsai Ya-ting thanked the staff. {unanimous}")
    == ("yyyyy", [], [])
  expect marked_on_fares("Councilor Tsai Ya-ting thanked the staff and exited. {unanimous}")
    == ("yyy?y", [(:note, 3)], [3])
}

test "nor is one that's spelled like a verb" {
  roster = parse_roster("Lin Mei-ling\nChen Chih-ming\nHung Chih-wei\nTsai Ya-ting\nTed Wu")
  minutes = """
    All members were present.
    Motion 1: Bus fares
    Councilor Chen Chih-ming presented the report. Councilors Lin and Hung spoke.
    Councilors Lin Mei-ling and Ted Wu questioned the Mayor. {unanimous}
    """
  expect marked(reconstruct(minutes, roster.members)) == ("yyyyy", [], [])
}
