// Clerks use "dissenting" for either side of a question that failed.
import ../counting/evidence { Counts }
import ../meeting/meeting { reconstruct }
import ../testing/five { answers_on_fares, five, meeting_on_fares }
import ../testing/shorthand { answers }
import ../testing/wordings { those, write_names }
import ../text/phrases { Phrasebook }

test "a dissent from a failed question records no vote" {
  meeting = meeting_on_fares("The motion failed 1-4, with Councilor Wu dissenting.")
  expect answers(meeting) == ("?????", [(:unclear_voters, 3)])
  expect meeting.votes[0].reckoning.tally == :counted(Counts { yes: 1, no: 4 })
}

expect answers_on_fares("The motion passed 4-1, with Councilor Wu dissenting.") == ("yyyyN", [])

// RESULT has the outcome and the tally. The number is that of the sentence with the word in it.
const layouts: List<(Text, Int)> = [
  ("The motion RESULT, with NAMES DOING.", 3),
  ("With NAMES DOING, the motion RESULT.", 3),
  ("The motion RESULT; NAMES DID.", 3),
  ("The motion RESULT. NAMES DID.", 4),
  ("The motion RESULT.\nThose DOING: NAMES", 4),
  ("Those DOING: NAMES\n\nThe motion RESULT.", 3),
  ("The motion RESULT, with COUNT DOING (NAMES).", 3),
]

fn write_vote(layout: Str, result: Str, members: [Int], doing: Str, did: Str) -> Text {
  layout
    .replace("RESULT", result)
    .replace("NAMES", write_names(members, true))
    .replace("COUNT", "{members.size}")
    .replace("DOING", doing)
    .replace("DID", did)
}

test "a dissenter is never put on the winning side" (is_loser: [Bool; 5], has_passed: Bool) {
  losers = those(is_loser).first_items(2)
  if losers.is_empty() { return }

  (layout, sentence) = each(layouts)
  (few, many) = (losers.size, 5 - losers.size)
  result = if has_passed { "passed {many}-{few}" } else { "failed {few}-{many}" }
  meeting = meeting_on_fares(write_vote(layout, result, losers, "dissenting", "dissented"))
  if has_passed {
    truth = List.filled_by(5, member => if losers.has(member) { "N" } else { "y" }).join("")
    expect answers(meeting) == (truth, [])
  } else {
    expect answers(meeting) == ("?????", [(:unclear_voters, sentence)])
    expect meeting.votes[0].reckoning.tally == :counted(Counts { yes: u16(few), no: u16(many) })
  }
}

test "“opposed” and “against” mean No when a question fails" (is_in_favor: [Bool; 5]) {
  in_favor = those(is_in_favor).first_items(2)
  opposed = [0, 1, 2, 3, 4].filter(member => not in_favor.has(member))
  (doing, did) = each(("opposed", "were opposed"), ("against", "voted against"))
  business =
    write_vote(each(layouts).0, "failed {in_favor.size}-{opposed.size}", opposed, doing, did)
  truth = List.filled_by(5, member => if opposed.has(member) { "N" } else { "y" }).join("")
  expect answers_on_fares(business) == (truth, [])
}

test "a dissent goes by a result that comes later, or that shows only in the tally" {
  expect answers_on_fares("The vote was 1-4, with Wu dissenting. The motion failed.")
    == ("?????", [(:unclear_voters, 3)])
  expect answers_on_fares("The vote was 1-4, with Wu dissenting.").0 == "?????"
  expect answers_on_fares("The vote was 4-1, with Wu dissenting.").0 == "????N"
}

test "a dissent holds back deduction, and leaves the other names as they are" {
  business = "The motion failed 1-4, with Wu dissenting. Lin, Chen, Huang and Tsai voted against."
  expect answers_on_fares(business) == ("NNNN?", [(:unclear_voters, 3)])
}

test "a dissent from a failed question is unclear though the phrases for No were changed" {
  var phrasebook = Phrasebook()
  phrasebook.teach(:no, "in dissent")
  minutes = "The motion failed 1-4, with Wu {each("dissenting", "in dissent")}."
  expect answers(reconstruct(minutes, five, phrasebook)) == ("?????", [(:unclear_voters, 1)])
}

test "a dissent keeps its place among the figures and the names" {
  counted = meeting_on_fares("It passed with one dissenting. The vote was 3-2.")
  expect answers(counted) == ("?????", [(:two_tallies, 4)])
  expect counted.votes[0].reckoning.tally.count(:no) == 1

  named = meeting_on_fares("It passed 4-1, with Wu dissenting. Wu abstained.")
  expect named.votes[0].citations(4) == [3, 4, 1]
}

test "a dissent before any result flags the coming vote" {
  expect answers_on_fares("Councilor Wu dissented. The motion passed unanimously.")
    == ("?????", [(:unclear_voters, 3)])
}

const dissents: List<Text> = [
  "Wu dissented.", "Councilors Wu and Tsai dissented.", "One member dissented.",
  "The opposition dissented.", "Wu dissented from the motion.", "Lin spoke, with Wu dissenting.",
]

test "wherever a dissent stands ahead of a vote, it flags that vote and no other" {
  gap = each("", "The Mayor spoke.", "Lin moved an amendment.", "\nMotion 5: Roads\n")
  result = each("passed unanimously", "passed 5-0", "failed unanimously")
  business = "{each(dissents)} {gap} It {result}.\nMotion 2: Parks\nIt passed unanimously."
  (ballots, flags) = answers_on_fares(business)
  expect (business, ballots, flags.filter(flag => flag.0 != :no_result))
    == (business, "????? yyyyy", [(:unclear_voters, 3)])
}

test "a dissent that can only be about the last vote flags that vote" {
  business = "It passed 5-0. The Mayor spoke. {each(dissents)}\nMotion 2: Parks\nIt passed 5-0."
  expect (business, answers_on_fares(business))
    == (business, ("????? yyyyy", [(:unclear_voters, 5)]))
}

expect answers_on_fares("Nobody dissented. It passed unanimously.") == ("yyyyy", [])
