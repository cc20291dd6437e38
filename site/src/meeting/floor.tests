// Each vote is shown on the question that it was about.
import ../testing/five { marked_on_fares, meeting_on_fares, whole_meeting }
import ../testing/shorthand { letters }
import ../testing/wordings { pick }
import ./meeting { Meeting }

const vote = "The motion passed 4-1, with Wu opposed."

// Each vote's question, with its result and its letters.
fn votes_in_full(meeting: Meeting) -> List<Text> {
  ballots = letters(meeting)
  meeting.votes.map(taken => {
    question = meeting.agenda.questions[taken.record.question]
    title = if question.proposal.kind == :procedure { "" } else { " ({question.proposal.title})" }
    "{question.name()}{title} {taken.record.outcome?.name else "undecided"} {ballots[taken.number - 1]}"
  })
}

test "a vote is on the motion that has the floor" {
  (business, question) = each(
    (
      "The motion was referred to the Finance Committee.\nCouncilor Lin moved to pave the roads.",
      "Motion (To pave the roads)",
    ),
    ("The motion was tabled.\nThe council then took up Motion 2.", "Motion 2 (Motion 2)"),
    ("The motion was tabled.\nMotion 2 (Roads)\n", "Motion 2 (Roads)"),
    ("Motion 2: Roads\nMotion 3: Parks\nThe council took up Motion 1.", "Motion 1 (Bus fares)"),
    ("Councilor Lin moved to cut the fare.", "Motion 1 (Bus fares)"),
    (
      "The motion was referred to the Finance Committee. The committee approved it.",
      "Motion 1 (Bus fares)",
    ),
  )
  expect votes_in_full(meeting_on_fares("{business} {vote}")) == ["{question} passed yyyyN"]
}

test "“Proposal 1” isn't the earlier “Item 1”" {
  minutes = """
    All members were present.
    Item 1: Mayor's report
    Item 2: Proposals
    Proposal 1: Bus fares
    {vote}
    """
  expect votes_in_full(whole_meeting(minutes)) == ["Motion 1 (Bus fares) passed yyyyN"]
}

test "a roll call or a withdrawal is a procedural question" {
  business = each(
    "Councilor Wu moved that the vote be taken by roll call. The motion failed 1-4, with Wu in favor.",
    "The request to withdraw the motion was rejected 1-4, with Wu in favor.",
  )
  expect votes_in_full(meeting_on_fares("{business} Motion 1 passed unanimously."))
    == ["Procedural motion failed nnnnY", "Motion 1 (Bus fares) passed yyyyy"]
}

type Number = Int where 1 <= it <= 3
type Noun = motion | proposal | item

type Step =
  | heading(Noun, Number, style: u8)
  | take_up(Noun, Number, words: u8)
  | replace_it(words: u8)
  | procedure(words: u8)
  | decide

data Listed { name: Text, title: Text, is_decided: Bool = false }

const puttings_aside: List<Text> = [
  "The motion was referred to the Finance Committee.",
  "The motion was tabled.",
  "It was laid on the table.",
  "The council referred it to a committee.",
  "The motion was sent back to committee.",
  "Referred to the Finance Committee.",
]

const takings_up: List<Text> = [
  "The council then took up @.",
  "@ was taken up.",
  "The council returned to @.",
  "The meeting moved on to @.",
  "The council resumed debate on @.",
]

const procedures: List<Text> = [
  "Councilor Wu moved for a roll call. The motion failed 1-4.",
  "Councilor Wu moved to take a roll-call vote. It failed 1-4.",
  "Councilor Wu moved to withdraw the motion. The motion failed 1-4.",
  "Councilor Wu moved that it be withdrawn. It failed 1-4.",
  "A motion for a roll call failed 1-4.",
  "The council rejected the request to withdraw the motion 1-4.",
  "Councilor Wu's request for a recorded vote was rejected 1-4.",
  "The request that the motion be withdrawn was rejected 1-4.",
  "Councilor Wu asked to withdraw the motion. The request was rejected 1-4.",
  "Councilor Wu requested a roll call. His request was rejected 1-4.",
]

test "every vote is on the question that a plain account has on the floor" (steps: List<Step>) {
  var lines = List<Text>(), listed = List<Listed>(), floor: Int? = none, expected = List<Text>()
  for step in steps {
    title = "Topic {lines.size}x"
    match step {
      :heading(noun, number, words) | :take_up(noun, number, words) => {
        name = "{["Motion", "Proposal", "Item"][Int(noun)]} {number}"
        floor = listed.find_where(other => other.name == name and not other.is_decided)
        if step is :heading(_, _, _) {
          lines.push(name + pick([": {title}", " ({title})", " - {title}"], words))
        } else {
          lines.push(pick(takings_up, words).replace("@", name))
        }

        if floor is none {
          floor = listed.size
          listed.push(Listed { name, title: if step is :heading(_, _, _) { title } else { name } })
        }
      }
      :replace_it(words) => if floor is not none {
        lines.push("{pick(puttings_aside, words)} Councilor Lin moved to fund {title}.")
        floor = listed.size
        listed.push(Listed { name: "", title: "To fund {title}" })
      }
      :procedure(words) => if floor is not none {
        lines.push(pick(procedures, words))
        expected.push("procedure")
      }
      :decide => if floor.take() is some(at) {
        lines.push(vote)
        listed[at].is_decided = true
        expected.push(listed[at].title)
      }
    }
  }

  minutes = lines.join("\n")
  meeting = whole_meeting(minutes)
  found: List<Text> = meeting.votes.map(taken => {
    proposal = meeting.agenda.questions[taken.record.question].proposal
    if proposal.kind == :procedure { "procedure" } else { proposal.title }
  })

  expect (minutes, found) == (minutes, expected)
}

test "words that only look like these leave the floor as it was" {
  business = each(
    "Councilor Wu requested a roll call.",
    "Councilor Wu asked to withdraw the motion.",
    "The Speaker submitted the motion to a roll-call vote.",
    "The Speaker moved to a roll call.",
    "Councilor Wu said that the council took up Motion 2 too late.",
    "Last week the council took up Motion 2.",
    "Motion 2 will be taken up in May.",
    "The motion was not tabled. Councilor Lin moved to cut the fare.",
    "The Mayor referred to the motion. Councilor Lin moved to cut the fare.",
    "The motion was referred to a committee. The committee approved it. Councilor Lin moved to adopt it.",
    "Councilor Lin moved to withdraw the subsidy.",
    "Councilor Lin moved to publish each roll call online.",
    "Motion 2: Roads\nThe council took up Motion 1. Councilor Lin moved to cut the fare.",
  )
  found = votes_in_full(meeting_on_fares("{business} {vote}"))
  expect (business, found) == (business, ["Motion 1 (Bus fares) passed yyyyN"])
}

test "a number means the question with the same noun, if there is one" {
  (result, title) = each(("Item 1", "Report"), ("Proposal 1", "Fares"), ("Motion 2", "Roads"))
  minutes = "Item 1: Report\nProposal 1: Fares\nItem 2: Roads\n{result} passed."
  expect votes_in_full(whole_meeting(minutes)) is [only] and only.contains(title)
}

expect marked_on_fares("The motion was tabled and Wu stormed out. Motion 2 passed unanimously.").0
  == "yyyy?"

test "a vote that's taken by roll call is still the motion's" {
  business =
    each("At Wu's request for a roll call, it", "The Speaker put the motion to a roll call, and it")
  expect votes_in_full(meeting_on_fares("{business} passed 4-1, with Wu opposed."))
    == ["Motion 1 (Bus fares) passed yyyyN"]
}
