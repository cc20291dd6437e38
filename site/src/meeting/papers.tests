// Adopting the agenda or the minutes is no vote on the motion on the floor.
import ../testing/five { ballots_on_fares, five, meeting_on_fares, whole_meeting }
import ../testing/shorthand { answers, questions }
import ../testing/wordings { council_vote }
import ./meeting { reconstruct }

test "the agenda is a question of its own" {
  meeting = meeting_on_fares("The agenda was adopted unanimously. {council_vote}")
  expect answers(meeting) == ("yyyyy yyyNN", [])
  expect questions(meeting) == ["Adoption of the agenda", "Motion 1"]
}

test "an item whose title names the minutes is decided by their approval" {
  minutes = """
    All members were present.
    Item 1: Approval of the minutes
    The minutes were approved unanimously.
    """
  meeting = whole_meeting(minutes)
  expect answers(meeting) == ("yyyyy", []) and questions(meeting) == ["Motion 1"]
}

const papers: List<Text> = [
  "the agenda", "the revised agenda", "today's agenda", "the minutes",
  "the minutes of the last meeting", "the previous session's minutes", "the agenda and the minutes",
]

const adoptions: List<Text> = [
  "Then PAPER was adopted TALLY.",
  "Then PAPER, as amended, was approved TALLY.",
  "Then PAPER was read and approved TALLY.",
  "The council approved PAPER, TALLY.",
  "The council voted TALLY to adopt PAPER.",
  "Approval of PAPER passed TALLY.",
  "A motion to approve PAPER carried TALLY.",
  "The Speaker declared PAPER adopted TALLY.",
  "Lin moved to adopt PAPER. The motion passed TALLY.",
  "Lin moved that PAPER be approved, and it passed TALLY.",
  "Then PAPER was adopted. The vote was TALLY.",
  "The vote on PAPER was TALLY. It was adopted.",
]

fn write_adoption(pattern: Str, paper: Str) -> Text {
  pattern.replace("PAPER", paper).replace("TALLY", each("unanimously", "5-0"))
}

test "the motion's votes are the same with such a vote before them as without it" {
  adoption = write_adoption(each(adoptions), each(papers))
  business = "{adoption} Wu moved that fares be cut. Lin moved an amendment. The amendment failed 0-5. {council_vote}"
  meeting = meeting_on_fares(business)
  expect (business, answers(meeting), questions(meeting)[1..])
    == (business, ("yyyyy nnnnn yyyNN", []), ["Amendment 1 to Motion 1", "Motion 1"])
}

test "it's the vote on an item only if the item's title names that paper" {
  (title, paper, is_named) = each(
    ("Adoption of the agenda", "the agenda", true),
    ("Minutes of the last meeting", "the minutes", true),
    ("Approval of the Minutes", "the minutes", true),
    ("Approval of the minutes", "the agenda", false),
    ("Run buses every ten minutes", "the minutes", false),
    ("Bus fares (agenda item 3)", "the agenda", false),
  )
  minutes = "All members were present.\nItem 1: {title}\n{write_adoption(each(adoptions), paper)}"
  meeting = whole_meeting(minutes)
  expect (minutes, answers(meeting).0, meeting.vote_on(0) is not none)
    == (minutes, "yyyyy", is_named)
}

test "a result that only mentions them is the motion's" {
  business = each(
    "After ten minutes of debate, it RESULT.",
    "Minutes later, the budget RESULT.",
    "The last item on the agenda RESULT.",
    "Agenda item 1 RESULT.",
    "The minutes show that the budget RESULT.",
    "After the adoption of the agenda, the motion RESULT.",
    "The motion RESULT, and was entered in the minutes.",
    "The motion to publish the minutes RESULT.",
  ).replace("RESULT", "passed unanimously")
  meeting = meeting_on_fares(business)
  expect (business, answers(meeting), questions(meeting)) == (business, ("yyyyy", []), ["Motion 1"])
}

// Names stay with their own vote, and none is overruled.
test ballots_on_fares {
  "The agenda was adopted 4-1. Wu voted against. It passed 5-0."             => "yyyyN yyyyy"
  "Lin moved to adopt the agenda. It passed 4-1. Wu opposed the motion."     => "yyyyN"
  "Wu recused himself. The agenda was adopted 5-0. It passed 4-0."           => "yyyyy yyyyX"
  "Wu said he would abstain. The agenda was adopted. It passed unanimously." => "????? ?????"
  "It passed 5-0 and the minutes were approved 4-1, with Wu opposed."        => "yyyyy yyyyN"
  "Wu abstained. The minutes were approved unanimously."                     => "?????"
}

expect answers(
  reconstruct(
    "All members were present. Wu abstained. The minutes were approved unanimously.",
    five,
  )
) == ("yyyyA", [])
