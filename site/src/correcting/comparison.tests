import ../testing/desk { applause, exit_and_two_votes, marks, reworded, silenced }
import ../testing/five { five, meeting_on_fares }
import ../testing/shorthand { answers, graded, marked }

fn shown(meeting: Meeting) -> (Text, Text) { (answers(meeting).0, marks(meeting)) }

fn messages(meeting: Meeting) -> List<Text> { meeting.flags.map(flag => flag.message(five)) }

test "only the ballots that differ are marked" {
  expect shown(reworded(exit_and_two_votes, 3, "Wu left.")) == ("yyyy- yyyN-", "....? ???.?")
  expect shown(silenced(applause, 3)) == ("yyyyy yyyy?", ".?... .?...")
  expect marks(meeting_on_fares(applause)) == "..... ....."
}

test "a ballot whose basis alone differs is marked" {
  meeting = reworded("The motion passed 5-0.", 3, "The motion passed 5-0, with Wu in favor.")
  expect shown(meeting) == ("yyyyY", "....y")
}

test "a tally that's written plainly gives its deductions" {
  meeting = reworded(
    "The motion passed 3:2, with Councilors Tsai and Wu opposed.",
    3,
    "The motion passed 3-2, with Tsai and Wu opposed.",
  )
  expect shown(meeting) == ("yyyNN", "???..")
}

test "in a vote with no match, every ballot is marked" {
  business = "The motion won the day, 5:0."
  expect meeting_on_fares(business).votes.is_empty()
  expect shown(reworded(business, 3, "The motion passed 5-0.")) == ("yyyyy", "*****")
  expect shown(reworded(business, 3, "The motion passed.")) == ("?????", "*****")
}

test "a contradiction that's removed stays as a note, which doesn't stop deduction" {
  meeting = reworded(
    "The motion passed 4-1, with Councilors Tsai and Wu opposed.",
    3,
    "The motion passed 4-1, with Wu opposed.",
  )
  expect shown(meeting) == ("yyyyN", "???N.")
  expect graded(meeting).1 == [(:note, 3), (:note, 3)] and meeting.votes[0].flags == meeting.flags
  expect not meeting.votes[0].is_contradicted()
  expect messages(meeting) == [
    "Without corrections, this would be a contradiction. The tally has 1 against, but the minutes name 2.",
    "Without corrections, this would be a contradiction. The tally leaves 4 votes without a name, but only 3 other members could have voted.",
  ]
}

test "a contradiction that's still there isn't noted as removed" {
  business = "Wu left. Tsai applauded. It passed 3-1. Wu voted against. Wu voted no."
  expect answers(silenced(business, 4)).1 == [(:conflict(:named_while_absent(4)), 7)]
  expect answers(silenced(business, 7)).1 == [(:conflict(:named_while_absent(4)), 6)]
}

test "a correction can't credit an absent member with a vote" {
  business = "Councilor Wu left. The motion passed 3-1. One member voted against."
  meeting = reworded(business, 5, "Wu voted against.")
  expect shown(meeting) == ("?????", "....-") and meeting.votes[0].is_contradicted()
  expect shown(reworded(business, 5, "Tsai voted against.")) == ("yyyN-", "????.")
}

test "a vote that's removed gets a note, and the next is still compared with itself" {
  business = "The Finance Committee met on 3 May. It approved the proposal unanimously. The motion passed 3-2, with Councilors Tsai and Wu opposed."
  expect meeting_on_fares(business).votes.size == 2
  meeting = silenced(business, 4)
  expect shown(meeting) == ("yyyNN", ".....") and graded(meeting).1 == [(:note, 4)]
  expect messages(meeting) == ["Without corrections, sentence 4 would have been a vote."]
}

test "a vote whose result is in another sentence is matched by its names" {
  business = "The motion won the day. Ayes (4): Lin, Chen, Huang, Tsai. Noes (1): Wu."
  expect shown(reworded(business, 3, "The motion passed.")) == ("YYYYN", ".....")
}

test "a result's sentence outranks any other, and no vote is matched twice" {
  business = "The vote was 4-1, with Wu opposed, so it won.\nThe motion passed unanimously."
  meeting = reworded(business, 3, "The motion passed 4-1, with Wu opposed.")
  expect meeting_on_fares(business).votes.size == 1
  expect shown(meeting) == ("yyyyN yyyyy", "***** ????N")
}

test "the results of one sentence are each compared with their own" {
  both =
    "Wu moved an amendment. The amendment failed 0-5 and the motion passed 5-0. Tsai applauded."
  expect shown(silenced(both, 5)) == ("nnnnn yyyyy", "..... .....")

  one = "Wu moved an amendment. The amendment fell, 0:5, and the motion passed 5-0."
  meeting = reworded(one, 4, "The amendment failed 0-5 and the motion passed 5-0.")
  expect shown(meeting) == ("nnnnn yyyyy", "***** .....")
}

test "the results of two motions in one sentence are each compared with their own" {
  business = "Motion 1 fell, 0:5, and Motion 2 passed 5-0."
  meeting = reworded(business, 3, "Motion 1 failed 0-5 and Motion 2 passed 5-0.")
  expect shown(meeting) == ("nnnnn yyyyy", "***** .....")
}

test "a walkout that was only criticized can be put on record" {
  business =
    "Councilor Wu criticized Councilor Tsai for walking out. The motion passed unanimously."
  meeting = reworded(business, 3, "Tsai walked out.")
  expect shown(meeting) == ("yyy-y", "...??") and marked(meeting).2 == []
}
