// Nobody who walked out, or who may have, is given a vote.
import ./five { answers, answers_on_fares, meeting_on_fares }
import ./flags { Problem }

const unanimous = "The motion passed unanimously."
const held_back: List<(Problem, Int)> = [(Problem.unclear_attendance, 3)]

test "a member who leaves with another is absent too" {
  departure = each(
    "Councilor Wu left the chamber, followed by Councilor Tsai.",
    "Councilor Wu left the chamber with Councilor Tsai.",
    "Councilor Wu walked out, as did Councilor Tsai.",
  )
  meeting = meeting_on_fares("{departure} {unanimous}")
  expect answers(meeting) == ("yyy--", []) and meeting.votes[0].citations(each(3, 4)) == [3]
}

test "a member who may have left with another holds back deduction" {
  departure = "Councilor Wu left the chamber after a word with Councilor Tsai."
  expect answers_on_fares("{departure} {unanimous}") == ("????-", held_back)
}

test "a caucus's departure is flagged, and an official's changes nothing" {
  expect answers_on_fares("The opposition caucus walked out in protest. {unanimous}")
    == ("?????", held_back)
  expect answers_on_fares("The Mayor left the chamber. {unanimous}") == ("yyyyy", [])
}
