// Which question a vote or a name belongs to.
import ../meeting/meeting { Meeting, reconstruct }
import ../testing/five {
  answers_on_fares, ballots_on_fares, five, marked_on_fares, meeting_on_fares, whole_meeting,
}
import ../testing/shorthand { answers, letters, questions }
import ../testing/wordings { council_vote, pick }

// Each vote is shown on the question that it was about.

const opposed_by_wu = "The motion passed 4-1, with Wu opposed."

// Each vote's question, with its result and its letters.
fn votes_in_full(meeting: Meeting) -> List<Text> {
  ballots = letters(meeting)
  meeting.votes.map(taken => {
    question = meeting.agenda.questions[taken.record.question]
    title = if question.proposal.kind == :procedure { "" } else { " ({question.proposal.title})" }
    "{question.name()}{title} {taken.record.outcome?.name else "undecided"} {ballots[taken.number - 1]}"
  })
}

test "a vote is on the motion that has the floor" {
  (business, question) = each(
    (
      "The motion was referred to the Finance Committee.\nCouncilor Lin moved to pave the roads.",
      "Motion (To pave the roads)",
    ),
    ("The motion was tabled.\nThe council then took up Motion 2.", "Motion 2 (Motion 2)"),
    ("The motion was tabled.\nMotion 2 (Roads)\n", "Motion 2 (Roads)"),
    ("Motion 2: Roads\nMotion 3: Parks\nThe council took up Motion 1.", "Motion 1 (Bus fares)"),
    ("Councilor Lin moved to cut the fare.", "Motion 1 (Bus fares)"),
    (
      "The motion was referred to the Finance Committee. The committee approved it.",
      "Motion 1 (Bus fares)",
    ),
  )
  expect votes_in_full(meeting_on_fares("{business} {opposed_by_wu}"))
    == ["{question} passed yyyyN"]
}

test "“Proposal 1” isn't the earlier “Item 1”" {
  minutes = """
    All members were present.
    Item 1: Mayor's report
    Item 2: Proposals
    Proposal 1: Bus fares
    {opposed_by_wu}
    """
  expect votes_in_full(whole_meeting(minutes)) == ["Motion 1 (Bus fares) passed yyyyN"]
}

test "a roll call or a withdrawal is a procedural question" {
  business = each(
    "Councilor Wu moved that the vote be taken by roll call. The motion failed 1-4, with Wu in favor.",
    "The request to withdraw the motion was rejected 1-4, with Wu in favor.",
  )
  expect votes_in_full(meeting_on_fares("{business} Motion 1 passed unanimously."))
    == ["Procedural motion failed nnnnY", "Motion 1 (Bus fares) passed yyyyy"]
}

type Number = Int where 1 <= it <= 3
type Noun = motion | proposal | item

type Step =
  | heading(Noun, Number, style: u8)
  | take_up(Noun, Number, words: u8)
  | replace_it(words: u8)
  | procedure(words: u8)
  | decide

data Listed { name: Text, title: Text, is_decided: Bool = false }

const puttings_aside: List<Text> = [
  "The motion was referred to the Finance Committee.",
  "The motion was tabled.",
  "It was laid on the table.",
  "The council referred it to a committee.",
  "The motion was sent back to committee.",
  "Referred to the Finance Committee.",
]

const takings_up: List<Text> = [
  "The council then took up @.",
  "@ was taken up.",
  "The council returned to @.",
  "The meeting moved on to @.",
  "The council resumed debate on @.",
]

const procedures: List<Text> = [
  "Councilor Wu moved for a roll call. The motion failed 1-4.",
  "Councilor Wu moved to take a roll-call vote. It failed 1-4.",
  "Councilor Wu moved to withdraw the motion. The motion failed 1-4.",
  "Councilor Wu moved that it be withdrawn. It failed 1-4.",
  "A motion for a roll call failed 1-4.",
  "The council rejected the request to withdraw the motion 1-4.",
  "Councilor Wu's request for a recorded vote was rejected 1-4.",
  "The request that the motion be withdrawn was rejected 1-4.",
  "Councilor Wu asked to withdraw the motion. The request was rejected 1-4.",
  "Councilor Wu requested a roll call. His request was rejected 1-4.",
]

test "every vote is on the question that a plain account has on the floor" (steps: List<Step>) {
  var lines = List<Text>(), listed = List<Listed>(), floor: Int? = none, expected = List<Text>()
  for step in steps {
    title = "Topic {lines.size}x"
    match step {
      :heading(noun, number, words) | :take_up(noun, number, words) => {
        name = "{["Motion", "Proposal", "Item"][Int(noun)]} {number}"
        floor = listed.find_where(other => other.name == name and not other.is_decided)
        if step is :heading(_, _, _) {
          lines.push(name + pick([": {title}", " ({title})", " - {title}"], words))
        } else {
          lines.push(pick(takings_up, words).replace("@", name))
        }

        if floor is none {
          floor = listed.size
          listed.push(Listed { name, title: if step is :heading(_, _, _) { title } else { name } })
        }
      }
      :replace_it(words) => if floor is not none {
        lines.push("{pick(puttings_aside, words)} Councilor Lin moved to fund {title}.")
        floor = listed.size
        listed.push(Listed { name: "", title: "To fund {title}" })
      }
      :procedure(words) => if floor is not none {
        lines.push(pick(procedures, words))
        expected.push("procedure")
      }
      :decide => if floor.take() is some(at) {
        lines.push(opposed_by_wu)
        listed[at].is_decided = true
        expected.push(listed[at].title)
      }
    }
  }

  minutes = lines.join("\n")
  meeting = whole_meeting(minutes)
  found: List<Text> = meeting.votes.map(taken => {
    proposal = meeting.agenda.questions[taken.record.question].proposal
    if proposal.kind == :procedure { "procedure" } else { proposal.title }
  })

  expect (minutes, found) == (minutes, expected)
}

test "words that only look like a procedure or a change of motion leave the floor as it was" {
  business = each(
    "Councilor Wu requested a roll call.",
    "Councilor Wu asked to withdraw the motion.",
    "The Speaker submitted the motion to a roll-call vote.",
    "The Speaker moved to a roll call.",
    "Councilor Wu said that the council took up Motion 2 too late.",
    "Last week the council took up Motion 2.",
    "Motion 2 will be taken up in May.",
    "The motion was not tabled. Councilor Lin moved to cut the fare.",
    "The Mayor referred to the motion. Councilor Lin moved to cut the fare.",
    "The motion was referred to a committee. The committee approved it. Councilor Lin moved to adopt it.",
    "Councilor Lin moved to withdraw the subsidy.",
    "Councilor Lin moved to publish each roll call online.",
    "Motion 2: Roads\nThe council took up Motion 1. Councilor Lin moved to cut the fare.",
  )
  found = votes_in_full(meeting_on_fares("{business} {opposed_by_wu}"))
  expect (business, found) == (business, ["Motion 1 (Bus fares) passed yyyyN"])
}

test "a number means the question with the same noun, if there is one" {
  (result, title) = each(("Item 1", "Report"), ("Proposal 1", "Fares"), ("Motion 2", "Roads"))
  minutes = "Item 1: Report\nProposal 1: Fares\nItem 2: Roads\n{result} passed."
  expect votes_in_full(whole_meeting(minutes)) is [only] and only.contains(title)
}

expect marked_on_fares("The motion was tabled and Wu stormed out. Motion 2 passed unanimously.").0
  == "yyyy?"

test "a vote that's taken by roll call is still the motion's" {
  business =
    each("At Wu's request for a roll call, it", "The Speaker put the motion to a roll call, and it")
  expect votes_in_full(meeting_on_fares("{business} passed 4-1, with Wu opposed."))
    == ["Motion 1 (Bus fares) passed yyyyN"]
}

// Adopting the agenda or the minutes is no vote on the motion on the floor.

test "the agenda is a question of its own" {
  meeting = meeting_on_fares("The agenda was adopted unanimously. {council_vote}")
  expect answers(meeting) == ("yyyyy yyyNN", [])
  expect questions(meeting) == ["Adoption of the agenda", "Motion 1"]
}

test "an item whose title names the minutes is decided by their approval" {
  minutes = """
    All members were present.
    Item 1: Approval of the minutes
    The minutes were approved unanimously.
    """
  meeting = whole_meeting(minutes)
  expect answers(meeting) == ("yyyyy", []) and questions(meeting) == ["Motion 1"]
}

const papers: List<Text> = [
  "the agenda", "the revised agenda", "today's agenda", "the minutes",
  "the minutes of the last meeting", "the previous session's minutes", "the agenda and the minutes",
]

const adoptions: List<Text> = [
  "Then PAPER was adopted TALLY.",
  "Then PAPER, as amended, was approved TALLY.",
  "Then PAPER was read and approved TALLY.",
  "The council approved PAPER, TALLY.",
  "The council voted TALLY to adopt PAPER.",
  "Approval of PAPER passed TALLY.",
  "A motion to approve PAPER carried TALLY.",
  "The Speaker declared PAPER adopted TALLY.",
  "Lin moved to adopt PAPER. The motion passed TALLY.",
  "Lin moved that PAPER be approved, and it passed TALLY.",
  "Then PAPER was adopted. The vote was TALLY.",
  "The vote on PAPER was TALLY. It was adopted.",
]

fn write_adoption(pattern: Str, paper: Str) -> Text {
  pattern.replace("PAPER", paper).replace("TALLY", each("unanimously", "5-0"))
}

test "a motion's votes are the same after the agenda or the minutes are adopted as without that" {
  adoption = write_adoption(each(adoptions), each(papers))
  business = "{adoption} Wu moved that fares be cut. Lin moved an amendment. The amendment failed 0-5. {council_vote}"
  meeting = meeting_on_fares(business)
  expect (business, answers(meeting), questions(meeting)[1..])
    == (business, ("yyyyy nnnnn yyyNN", []), ["Amendment 1 to Motion 1", "Motion 1"])
}

test "adopting the agenda or the minutes decides an item only if its title names them" {
  (title, paper, is_named) = each(
    ("Adoption of the agenda", "the agenda", true),
    ("Minutes of the last meeting", "the minutes", true),
    ("Approval of the Minutes", "the minutes", true),
    ("Approval of the minutes", "the agenda", false),
    ("Run buses every ten minutes", "the minutes", false),
    ("Bus fares (agenda item 3)", "the agenda", false),
  )
  minutes = "All members were present.\nItem 1: {title}\n{write_adoption(each(adoptions), paper)}"
  meeting = whole_meeting(minutes)
  expect (minutes, answers(meeting).0, meeting.vote_on(0) is not none)
    == (minutes, "yyyyy", is_named)
}

test "a result that only mentions the agenda or the minutes is the motion's" {
  business = each(
    "After ten minutes of debate, it RESULT.",
    "Minutes later, the budget RESULT.",
    "The last item on the agenda RESULT.",
    "Agenda item 1 RESULT.",
    "The minutes show that the budget RESULT.",
    "After the adoption of the agenda, the motion RESULT.",
    "The motion RESULT, and was entered in the minutes.",
    "The motion to publish the minutes RESULT.",
  ).replace("RESULT", "passed unanimously")
  meeting = meeting_on_fares(business)
  expect (business, answers(meeting), questions(meeting)) == (business, ("yyyyy", []), ["Motion 1"])
}

// Names stay with their own vote, and none is overruled.
test ballots_on_fares {
  "The agenda was adopted 4-1. Wu voted against. It passed 5-0."             => "yyyyN yyyyy"
  "Lin moved to adopt the agenda. It passed 4-1. Wu opposed the motion."     => "yyyyN"
  "Wu recused himself. The agenda was adopted 5-0. It passed 4-0."           => "yyyyy yyyyX"
  "Wu said he would abstain. The agenda was adopted. It passed unanimously." => "????? ?????"
  "It passed 5-0 and the minutes were approved 4-1, with Wu opposed."        => "yyyyy yyyyN"
  "Wu abstained. The minutes were approved unanimously."                     => "?????"
}

expect answers(
  reconstruct(
    "All members were present. Wu abstained. The minutes were approved unanimously.",
    five,
  )
) == ("yyyyA", [])

// A sentence isn't always about the vote that it stands beside.

const it_passed = "It passed unanimously."

test "an abstention under the next heading isn't put on the last vote" {
  business = "{it_passed}\nItem 2\nWu abstained.\n{it_passed}"
  expect answers_on_fares(business) == ("yyyyy yyyyA", [])
}

test "a recusal under a heading that isn't known flags the votes on both sides of it" {
  business = "{it_passed}\n2. Parks budget\nWu recused himself.\n{it_passed}"
  expect answers_on_fares(business) == ("????? ?????", [(:unclear_voters, 5)])
}

test "a name goes to the decided motion that it's given for" {
  business = "{it_passed}\nMotion 2: Parks\n{it_passed} Wu abstained on Motion 1."
  expect answers_on_fares(business) == ("yyyyA yyyyy", [])
}

test "a recusal from several motions holds back each" {
  business = "Wu recused himself from Motions 1 and 2. {it_passed} Motion 2 passed unanimously."
  expect not answers_on_fares(business).0.has('y')
}

const headings: List<Text> = [
  "Motion 2: Parks",
  "Motion 2",
  "Item 2",
  "2. Parks budget",
  "Parks budget",
  "The council turned to the parks.",
]

// Wu stands aside from the second of three votes, and from that one alone.
test "wherever it's written, standing aside is neither lost nor put on another vote" {
  deed = each("Wu abstained", "Wu recused himself", "Wu did not vote")
  (heading, moved) = (each(headings), each("", "Lin moved that trees be planted."))
  (before, inside, after) = each(
    ("", "{deed}.", ""),
    ("{deed} on the next item.", "", ""),
    ("{deed} on Motions 2 and 4.", "", ""),
    ("", "", "{deed} on items 2 and 4."),
    ("", "", "{deed} on Motion 2."),
  )

  // "Motion 2" can only be found if a heading gave that number to a motion.
  is_numbered = heading.starts_with("Motion") or heading.starts_with("Item")
  if after.contains("Motion 2") and not is_numbered { return }

  business = """
    {it_passed} {before}
    {heading}
    {inside} {moved} {it_passed}
    Motion 3: Roads
    {it_passed} {after}
    """
  (ballots, flags) = answers_on_fares(business)
  wu = ballots.words().list().map(letters => letters[4])
  expect (business, wu.size) == (business, 3)
  expect wu[0] is 'y' | '?' and wu[2] is 'y' | '?'
  expect (business, wu[1] is 'A' | 'X' or (wu[1] == '?' and not flags.is_empty()))
    == (business, true)
}

test "names that come a little late stay with their vote, unless a motion may have begun" {
  sequel = each("", "Motion 2: Parks\nIt passed.", "Lin moved to adjourn. It passed.")
  business = "It passed 4-1.\nThe Mayor spoke.\nNoes: Wu\n{sequel}"
  (ballots, flags) = answers_on_fares(business)
  expect ballots.starts_with("yyyyN") and flags == []
}

test "a vote on every item is no record of one, but none is deduced against it" {
  scope = each("all items", "both motions", "both", "every motion", "all of the votes")
  business = "It passed 5-0. Motion 2 passed 5-0. Wu voted against {scope}."
  expect answers_on_fares(business) == ("????? ?????", [(:no_room_for(:no), 5)])
}
