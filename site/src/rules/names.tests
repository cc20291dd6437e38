// A sentence is read alike whichever member it names.
import ../meeting/flags { Severity }
import ../meeting/meeting { reconstruct }
import ../testing/five { marked_on_fares }
import ../testing/shorthand { marked }
import ../testing/wordings { pick, unanimous }
import ../text/roster { parse_roster }

test "a name in full is no deed" {
  expect marked_on_fares("Councilor Tsai Ya-ting thanked the staff. {unanimous}")
    == ("yyyyy", [], [])
  expect marked_on_fares("Councilor Tsai Ya-ting thanked the staff and exited. {unanimous}")
    == ("yyy?y", [(:note, 3)], [3])
}

test "a name that's spelled like a verb is no deed" {
  roster = parse_roster("Lin Mei-ling\nChen Chih-ming\nHung Chih-wei\nTsai Ya-ting\nTed Wu")
  minutes = """
    All members were present.
    Motion 1: Bus fares
    Councilor Chen Chih-ming presented the report. Councilors Lin and Hung spoke.
    Councilors Lin Mei-ling and Ted Wu questioned the Mayor. {unanimous}
    """
  expect marked(reconstruct(minutes, roster.members)) == ("yyyyy", [], [])
}

// Each is a whole name and its family name. They're spelled like other words, in whole or in part,
// or are very short or long.
const odd_names: List<(Text, Text)> = [
  ("Kao Chih-ming", "Kao"),
  ("Hung Mei-ling", "Hung"),
  ("Ted Yeh", "Yeh"),
  ("Ting Hsiao-ping", "Ting"),
  ("Emily Kelly", "Kelly"),
  ("Fred Reed", "Reed"),
  ("Will Rose", "Rose"),
  ("Joe Hall", "Hall"),
  ("Mark Page", "Page"),
  ("Kim Noon", "Noon"),
  ("Sam Still", "Still"),
  ("Pat Bar", "Bar"),
  ("He Zhi-wei", "He"),
  ("She Ya-wen", "She"),
  ("An Shu-fen", "An"),
  ("So Li-hua", "So"),
  ("To Wen-lung", "To"),
  ("On Chia-hao", "On"),
  ("Ten Po-yu", "Ten"),
  ("Xi Jian-guo", "Xi"),
  ("O Yi-chun", "O"),
  ("Ye Ming-de", "Ye"),
  ("Wang I", "Wang"),
  ("Hon Ka-wai", "Hon"),
  ("Ma De", "Ma"),
  ("Ou-yang Hui-ju", "Ou-yang"),
  ("Saidhai Tahovecahe Istandaan", "Saidhai"),
]

const plain_names: List<(Text, Text)> = [
  ("Lin Mei-hua", "Lin"), ("Chen Kuan-yu", "Chen"), ("Wu Tsung-han", "Wu"),
]

// `@` and `&` stand for two members.
const passages: List<Text> = [
  "@ thanked the staff.",
  "@ seconded the motion.",
  "The Mayor answered @.",
  "Proposer: @\nCo-signers:\n&\n@",
  "@ and & spoke.",
  "@, & and the Mayor questioned the plan.",
  "After a pause, @ presented the report.",
  "@ thanked & and exited.",
  "@ exited the chamber.",
  "@ left.",
  "@ left, followed by &.",
  "@ left shortly after &.",
  "@ as well as & arrived.",
  "@ was present at the meeting.",
  "All members were present but @.",
  "All but @ were present.",
  "@ presided without a vote.",
  "Speaker @ said that the motion passed 3-0.",
  "@ said that he would not vote.",
  "& said that @ would abstain.",
  "@ made a remark and left.",
  "@ moved an amendment. It passed 2-1, with & opposed.",
  "An amendment was moved by &.",
  "It passed 2-1, with @ opposed.",
  "It passed unanimously, with @ and & abstaining.",
  "It passed unanimously. An abstention was recorded.",
  "So the motion passed unanimously.",
  "It passed 2-1, opposed by @. & left.",
  "It passed unanimously, despite @.",
  "It passed 2-1.\nNoes:\n@.",
  "It passed 1-2.\nNoes:\n1. @\n2. &",
  "Absent:\n@\n&\n",
  "The committee, with @ absent, approved it 2-0.",
  "& spoke, and he left.",
  "@ and & spoke on the bus fares\nIt passed 3-0.",
  "@ presented the report on the fares of the county's night buses to\n& and left.",
]

// How a name is written.
type Form = whole | titled_whole | family | titled_family

fn write_name(name: (Text, Text), form: Form) -> Text {
  match form {
    :whole => name.0
    :titled_whole => "Councilor {name.0}"
    // Alone at the start of a sentence, these two can't be told from the pronouns.
    :family => if name.1 is "He" | "She" { "Ms. {name.1}" } else { name.1 }
    :titled_family => "Councilor {name.1}"
  }
}

data Line { passage: Text, first: Int, second: Int, form: Form }

fn read_with(names: [(Text, Text)], lines: [Line]) -> (Text, List<(Severity, Int)>, List<Int>) {
  business = lines.map(
    line => line.passage
      .replace("@", write_name(names[line.first], line.form))
      .replace("&", write_name(names[line.second], line.form))
  )
  minutes = "All members were present.\nMotion 1: Fares\n{business.join("\n")}\n{unanimous}"
  marked(reconstruct(minutes, parse_roster(names.map(name => name.0).join("\n")).members))
}

test "each name reads as a plain one does, wherever it stands" {
  set_time_limit(120s)
  (name, passage, form) = (each(odd_names), each(passages), each(Form.all))
  (first, second) = each((0, 1), (1, 0))
  lines = [Line { passage, first, second, form }]
  expect read_with([name] + plain_names[1..], lines) == read_with(plain_names, lines)
}

test "giving all the members other names changes no ballot, flag or underline" (
  offset: u8,
  stride: u8,
  drawn: List<(u8, u8, Form)>,
) {
  step = 1 + Int(stride) % (odd_names.size / 3)
  names = List.filled_by(3, member => odd_names[(Int(offset) + member * step) % odd_names.size])
  lines = drawn.map(((passage, member, form)) => Line {
    passage: pick(passages, passage),
    first: Int(member) % 3,
    second: (Int(member) + 1) % 3,
    form,
  })

  expect (names, lines, read_with(names, lines)) == (names, lines, read_with(plain_names, lines))
}

test "a long name doesn't run a line on into the next, and a short one doesn't end in an initial" {
  name = each("Saidhai Tahovecahe Istandaan", "Wang I", "Lin Hon")
  minutes = """
    All members were present.
    Councilor {name} presented the report
    Chen left. It passed 2-1, with a No from {name}. Wu left.
    """
  members = parse_roster("{name}\nChen Kuan-yu\nWu Tsung-han").members
  expect reconstruct(minutes, members).readings.size == 5
}

test "a name of one word is no more than a family name" {
  name = each("An", "Long", "To")
  minutes = """
    All members were present.
    An official asked for a long recess. Wu thanked the Speaker to an ovation. {name} left.
    {unanimous}
    """
  expect marked(reconstruct(minutes, parse_roster("{name}\nWu").members)) == ("-y", [], [])
}
