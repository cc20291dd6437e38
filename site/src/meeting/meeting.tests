import ../testing/shorthand { letters }
import ../testing/small_council { small_roster }
import ../text/roster { parse_roster }
import ./flags { Problem }

// The members are Lin, Wu, Chen Li-fen, Chen Kuan-yu and Kao.
fn meeting_of(business: Str) -> Meeting {
  reconstruct("All members were present.\n{business}", parse_roster(small_roster).members)
}

fn votes_of(business: Str) -> List<Text> { letters(meeting_of(business)) }
fn problems(business: Str) -> List<Problem> { meeting_of(business).flags.map(flag => flag.problem) }

expect votes_of("The motion passed three to two, with Lin and Wu opposed.") == ["NNyyy"]
expect votes_of("The motion passed three to one, with Lin opposed.") == ["N????"]
expect votes_of("The motion passed without objection.") == ["?????"]
expect votes_of("The motion was rejected unanimously, with Wu abstaining.") == ["nAnnn"]
expect votes_of("Ayes: Lin, Wu. The vote was 2 to 3. The motion failed.") == ["YYnnn"]

expect votes_of("It passed 4-1. Wu opposed the motion. The Speaker declared it adopted.")
  == ["yNyyy"]

expect votes_of("Motion 1: Fares. Wu opposed the motion. It passed 4-1.") == ["?????"]

expect votes_of("Wu left. Motion 1 passed 4-0. Wu returned. Motion 2 passed 5-0.")
  == ["y-yyy", "yyyyy"]

expect votes_of("Neither Lin nor Wu was present. It passed unanimously.") == ["--yyy"]
expect votes_of("The council voted 4-1 to approve it, with Wu dissenting.") == ["yNyyy"]
expect votes_of("Motion 1: The fare plan passed 4-1, with Wu opposed.") == ["yNyyy"]
expect votes_of("The meeting adjourned. The motion passed unanimously.") == ["?????"]

test "an absence counts for the vote wherever it's written" {
  business = each(
    "After Wu left, the motion passed unanimously.",
    "Wu left to attend a funeral. The motion passed unanimously.",
    "Wu was no longer present. The motion passed unanimously.",
    "In the absence of Councilor Wu, the motion passed unanimously.",
    "The motion passed unanimously, with Wu absent.",
    "The motion passed unanimously.\nAbsent: Wu",
    "The motion passed unanimously. Wu left before the vote.",
    "Wu said it was a farce and walked out. The motion passed unanimously.",
  )
  expect votes_of(business) == ["y-yyy"] and problems(business) == []
}

test "nothing is deduced while it's unclear who was there" {
  (business, problem) = each(
    ("Councilor Chen left. The motion passed 5-0.", Problem.shared_name([2, 3])),
    ("Councilor Woo left. The motion passed unanimously.", Problem.unknown_name("Woo")),
    ("Wu left and returned after the vote. It passed 5-0.", Problem.unclear_attendance),
    ("Wu left. Wu was present earlier. It passed 5-0.", Problem.unclear_attendance),
    ("One member left the room. The motion passed 5-0.", Problem.unclear_attendance),
    ("The motion passed unanimously after Wu left.", Problem.unclear_timing),
    ("The motion passed unanimously. Wu had left earlier.", Problem.unclear_timing),
    ("The motion passed unanimously. The Speaker did not vote.", Problem.unclear_voters),
    ("With four members present, it passed unanimously.", Problem.headcount(:present, 4, 5)),
    ("It passed unanimously, with one member absent.", Problem.headcount(:absent, 1, 0)),
    ("It passed unanimously. Four members were present.", Problem.headcount(:present, 4, 5)),
  )
  expect votes_of(business) == ["?????"] and problems(business) == [problem]
}

test "a member who has left gets no vote, even by name" {
  business = "Wu left the chamber. The motion passed 4-1, with Wu opposed."
  expect votes_of(business) == ["?????"]
    and problems(business) == [:conflict(:named_while_absent(1))]
}

test "a silent chair can break a tie, and votes once someone else presides" {
  business = """
    Kao presided without a vote. Motion 1 passed 4-0.
    Motion 2 passed 3-2, with Lin and Wu opposed and Kao voting in favor.
    Lin took the chair. Motion 3 passed 5-0.
    """
  expect votes_of(business) == ["yyyyX", "NNyyY", "yyyyy"]
}

test "names go to the amendment or the motion that they're written with" {
  meeting = meeting_of("""
    Motion 7: Fares
    Wu moved to amend it. The amendment failed 1-4, with Wu in favor, and the motion passed 4-1.
    Noes: Lin
    """)
  expect letters(meeting) == ["nYnnn", "Nyyyy"]
  expect meeting.votes.map(vote => meeting.agenda.full_name(vote.record.question))
    == ["Amendment 1 to Motion 7", "Motion 7"]
}

test "loose ends are noted" {
  expect problems("Motion 1: Fares. Motion 2: Parks. It was withdrawn.") == [:no_result]
  expect problems("The amendment failed.") == [:no_motion]
}

fn votes_by_question(business: Str) -> List<(Text, Text)> {
  meeting = meeting_of(business)
  expect meeting.flags == []
  meeting.votes.map(
    vote => (meeting.agenda.full_name(vote.record.question), letters(meeting)[vote.number - 1])
  )
}

test "of two pending amendments, a vote goes to the one that it names" {
  (first, second) = each(("Wu's", "Kao's"), ("The first", "The second"))
  expect votes_by_question("""
    Motion 1: Fares
    Wu moved an amendment to cut them. Kao moved an amendment to raise them.
    {first} amendment failed 0-5. {second} amendment passed 5-0. The motion passed 5-0.
    """)
    == [
      ("Amendment 1 to Motion 1", "nnnnn"),
      ("Amendment 2 to Motion 1", "yyyyy"),
      ("Motion 1", "yyyyy"),
    ]
}

test "an amendment may be voted on while another motion is on the floor" {
  expect votes_by_question("""
    Motion 1: Fares
    Wu moved an amendment to cut them.
    Motion 2: Parks
    Kao moved an amendment to plant trees.
    The amendment to Motion 1 failed 0-5. The amendment to Motion 2 passed 5-0.
    Motion 1 passed 5-0. Motion 2 failed 0-5.
    """)
    == [
      ("Amendment 1 to Motion 1", "nnnnn"),
      ("Amendment 1 to Motion 2", "yyyyy"),
      ("Motion 1", "yyyyy"),
      ("Motion 2", "nnnnn"),
    ]
}

test "a vote on putting a motion off is no vote on the motion" {
  expect votes_by_question("""
    Motion 1: Fares
    Wu moved to postpone it. The motion to postpone failed 1-4, with Wu in favor.
    The motion passed 5-0.
    """)
    == [("Procedural motion on Motion 1", "nYnnn"), ("Motion 1", "yyyyy")]
}

test "a contraction keeps its “not”" {
  expect votes_of("Wu wasn't present. It passed unanimously.") == ["y-yyy"]
  expect votes_of("Wu didn’t vote. It passed unanimously.") == ["yXyyy"]
  expect meeting_of("The motion wasn't adopted.").votes[0].record.outcome == :failed
}

expect votes_of("It passed 3-2. Lin voted No. Wu voted No. Kao left.") == ["NNyyy"]

test "a vote reads the same with a capital as without" {
  word = each("Yes", "No", "Aye", "Nay")
  vote = each("Wu voted WORD.", "Wu: WORD.", "Lin and Wu voted WORD.")
  sequel = each("", "Kao left.", "Motion 2 passed.", "The Mayor spoke.", "\nKao abstained.")
  business = "It passed. {vote} {sequel}"
  meeting = meeting_of(business.replace("WORD", word))
  plain = meeting_of(business.replace("WORD", word.lower_ascii()))
  expect (letters(meeting), meeting.readings.size) == (letters(plain), plain.readings.size)
  expect meeting.votes[0].ballot(1) == :recorded(if word is "Yes" | "Aye" { :yes } else { :no })
}

expect votes_of("{each("Mr.", "Dr.")} Wu left. It passed unanimously.") == ["y-yyy"]
