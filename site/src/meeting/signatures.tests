// A signature under a list is no part of it.
import ../testing/five { marked_on_fares, whole_meeting }
import ../testing/shorthand { marked }
import ../testing/wordings { Layout, write_list }

test "the Speaker's signature doesn't vote" {
  noes = each("Noes: Tsai, Wu", "Noes:\nTsai\nWu")
  expect marked_on_fares("The motion passed.\n{noes}\n\nSpeaker Lin Mei-hua") == ("???NN", [], [5])
}

const signatures: List<Text> = [
  "Speaker Lin Mei-hua",
  "Deputy Speaker Lin",
  "Chairperson Lin Mei-hua.",
  "Council President Lin Mei-hua",
  "Lin Mei-hua, Speaker",
  "Lin Mei-hua (Chair)",
  "Lin Mei-hua - speaker",
  "Lin Mei-hua\nSpeaker",
  "Speaker\nLin Mei-hua",
  "Speaker Lin Mei-hua, Deputy Speaker Chen Kuan-yu",
  "Speaker Lin Mei-hua\nCouncilor Chen Kuan-yu",
  "Secretary-General Ko Wen-ming\nSpeaker Lin Mei-hua",
]

test "however a list is set out, a signature adds nobody to it" (
  layout: Layout,
  is_one_line: Bool,
  has_names: Bool,
) {
  (label, letters) = each(("Noes:", "NN"), ("Abstaining:", "AA"), ("Absent:", "--"))
  list = if has_names {
    write_list(label, ["Tsai", "Wu"], layout, is_one_line)
  } else {
    "{label}\n"
  }

  business = "The motion passed.\n{list}\n{each(signatures)}"
  (ballots, flags, _) = marked_on_fares(business)
  expect (business, ballots, flags)
    == (business, if has_names { "???{letters}" } else { "?????" }, [])
}

test "an officer who is plainly in the list stays in it" {
  noes = each(
    "Noes: Wu\nSpeaker Lin",
    "Noes: Wu and\n\nSpeaker Lin",
    "Noes:\n\n1. Wu\n\n2. Speaker Lin",
    "Noes:\n\nSpeaker Lin\n\nCouncilor Wu",
    "Noes:\n\nSpeaker Lin, Councilor Wu",
  )
  expect (noes, marked_on_fares("It passed 3-2.\n{noes}")) == (noes, ("NyyyN", [], []))
}

test "names that an office has cut off from their list get no vote from “unanimously”" {
  business = "It passed unanimously.\nAbsent:\n\nTsai\n\nSpeaker Lin\n\nWu"
  expect marked_on_fares(business) == ("?yy-?", [(:note, 5), (:note, 6)], [5, 6])
}

expect marked(whole_meeting("Present:\n\nSpeaker Lin\nChen\nHuang\nIt passed unanimously."))
  == ("yyy??", [], [])
