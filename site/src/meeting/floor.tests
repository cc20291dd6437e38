// Each vote is shown on the question that it was about.
import ./meeting { Meeting }
import ./party_votes { party_meeting, whole_meeting }
import ./shorthand { letters }

const vote = "The motion passed 4-1, with Wu opposed."

// Each vote's question, with its result and its letters.
fn questions(meeting: Meeting) -> List<Text> {
  ballots = letters(meeting)
  meeting.votes.map(taken => {
    question = meeting.agenda.questions[taken.record.question]
    title = if question.proposal.kind == :procedure { "" } else { " ({question.proposal.title})" }
    "{question.name()}{title} {taken.record.outcome?.name else "undecided"} {ballots[taken.number - 1]}"
  })
}

test "a vote is on the motion that has the floor" {
  (business, question) = each(
    (
      "The motion was referred to the Finance Committee.\nCouncilor Lin moved to pave the roads.",
      "Motion (To pave the roads)",
    ),
    ("The motion was tabled.\nThe council then took up Motion 2.", "Motion 2 (Motion 2)"),
    ("The motion was tabled.\nMotion 2 (Roads)\n", "Motion 2 (Roads)"),
    ("Motion 2: Roads\nMotion 3: Parks\nThe council took up Motion 1.", "Motion 1 (Bus fares)"),
    ("Councilor Lin moved to cut the fare.", "Motion 1 (Bus fares)"),
    (
      "The motion was referred to the Finance Committee. The committee approved it.",
      "Motion 1 (Bus fares)",
    ),
  )
  expect questions(party_meeting("{business} {vote}")) == ["{question} passed yyyyN"]
}

test "“Proposal 1” isn't the earlier “Item 1”" {
  minutes = """
    All members were present.
    Item 1: Mayor's report
    Item 2: Proposals
    Proposal 1: Bus fares
    {vote}
    """
  expect questions(whole_meeting(minutes)) == ["Motion 1 (Bus fares) passed yyyyN"]
}

test "a roll call or a withdrawal is a procedural question" {
  business = each(
    "Councilor Wu moved that the vote be taken by roll call. The motion failed 1-4, with Wu in favor.",
    "The request to withdraw the motion was rejected 1-4, with Wu in favor.",
  )
  expect questions(party_meeting("{business} Motion 1 passed unanimously."))
    == ["Procedural motion failed nnnnY", "Motion 1 (Bus fares) passed yyyyy"]
}
