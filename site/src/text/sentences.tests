fn texts(minutes: Str) -> List<Text> { split_sentences(minutes).map(sentence => sentence.text) }

expect texts("") == []

expect texts("It passed 9 to 2. Wu left.\n\nLin said “No more.” She sat.")
  == ["It passed 9 to 2.", "Wu left.", "Lin said “No more.”", "She sat."]

expect texts("Wu left at 10:20 a.m. The motion passed.").size == 2
expect texts("{each("At", "At about", "Lin spoke, and at")} 10:20 a.m. Wu left.").size == 1
expect texts("Wu voted {each("no", "No")}. 3 members abstained.").size == 2

test "a stop that doesn't end a sentence" {
  text = each("Ms. Wu moved Motion No. 3.", "Item 2. Bus fares", "At 9 a.m. the fee was NT$1.50.")
  expect texts(text) == [text]
}

test "wrapped lines are joined" {
  expect texts("It passed, with Lin Mei-\nhua and\r\nWu\nopposed.")
    == ["It passed, with Lin Mei-hua and Wu opposed."]
  expect texts(
    "After a long debate the motion passed nine to two, with Councilors\nLin and Wu opposed."
  ).size == 1
  expect texts("Present:\nLin, Wu") == ["Present: Lin, Wu"]
}

test "headings and labeled lines stay apart" {
  expect texts("Present: Lin, Wu\nAbsent:\nMotion 1: Bus fares\nIt passed.").size == 4
  expect texts(
    "Motion 1: To keep the library open until nine on every weekday evening\nIt passed."
  ).size == 2
}

test "no word is lost or changed" (minutes: Text) {
  kept = texts(minutes).join(" ")
  expect unicode.words(kept).join("") == unicode.words(minutes).join("")
}
