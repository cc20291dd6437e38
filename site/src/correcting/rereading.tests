// A correction is read in place of its sentence, under all the usual rules.
import ../meeting/meeting { reconstruct }
import ../testing/desk { applause, exit_and_two_votes, reworded, silenced, with_meanings }
import ../testing/five { meeting_on_fares }
import ../testing/shorthand { marked }
import ../text/roster { parse_roster }

test "plain words are read in place of a sentence, which stays as it was pasted" {
  meeting = reworded(exit_and_two_votes, 3, "  Wu   left. ")
  expect marked(meeting) == ("yyyy- yyyN-", [], [])
  expect meeting.sentences() == meeting_on_fares(exit_and_two_votes).sentences()
  expect meeting.readings[2].correction == :words("Wu left.")
}

test "a sentence that means nothing costs nobody a vote, and others like it still do" {
  expect marked(silenced(applause, 3)) == ("yyyyy yyyy?", [(:note, 6)], [6])
}

test "only one of two identical sentences is corrected" {
  business =
    "Wu exited. It passed unanimously.\nWu returned.\nMotion 2\nWu exited. It passed unanimously."
  expect marked(reworded(business, 3, "Wu left.")).0 == "yyyy- yyyy?"
  expect marked(reworded(business, 7, "Wu left.")).0 == "yyyy? yyyy-"
}

test "plain words that give nothing are underlined like any others" {
  meeting = reworded("Wu exited. The motion passed unanimously.", 3, "Tsai applauded.")
  expect marked(meeting) == ("yyy?y", [(:note, 3)], [3])
}

test "a correction to who has the chair decides whose announcement counts" {
  business = "Lin took the gavel. Lin said the motion passed 5-0."
  expect marked(meeting_on_fares(business)).0 == ""
  expect marked(reworded(business, 3, "Lin took the chair.")).0 == "yyyyy"
}

test "a title quotes the council, unless the correction gives one" {
  business = "It passed. Next came parks. It passed. Ferries won the day, 5:0."
  meeting = with_meanings(meeting_on_fares(business), [
    (4, :words("Motion 2: Parks")),
    (6, :words("The motion passed 5-0.")),
  ])
  expect meeting.agenda.questions.map(question => question.proposal.title)
    == ["Bus fares", "Parks", "Ferries won the day, 5:0"]
}

test "a correction mends the limits that README.md says it does" {
  promise = "Wu asked to recuse himself. The motion passed unanimously."
  expect marked(reworded(promise, 3, "Wu recused himself from Motion 1.")).0 == "yyyyX"

  roster = parse_roster("He Ming\nLin Mei-hua").members
  uncorrected = reconstruct("All members were present. He exited. It passed unanimously.", roster)
  expect marked(with_meanings(uncorrected, [(2, :words("Councilor He left."))])).0 == "-y"
}

test "words that are refused have no effect" {
  (words, refusal) = each(
    ("", Refusal.blank),
    (" \u{3000}\u{200b}", :blank),
    ("Wu left. Tsai left.", :several_sentences),
    ("Wu left\nTsai left", :several_sentences),
  )
  meeting = reworded(exit_and_two_votes, 3, words)
  expect meeting.refusals.get(3) == refusal
  expect meeting.readings == meeting_on_fares(exit_and_two_votes).readings
  expect marked(meeting) == marked(meeting_on_fares(exit_and_two_votes))
}

test "a stop that ends no sentence is allowed" {
  expect marked(reworded(exit_and_two_votes, 3, "At 10:20 a.m. Mr. Wu left.")).0 == "yyyy- yyyN-"
}
