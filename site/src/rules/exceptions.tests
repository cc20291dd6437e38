// A member whom a sentence excepts is never given what it says of the rest.
import ../counting/evidence { Counts }
import ../meeting/meeting { Meeting, reconstruct }
import ../testing/five { answers_on_fares, five, whole_meeting }
import ../testing/shorthand { answers }
import ../testing/wordings { Position, pick, those, write_exception, write_names }
import ../text/phrases { Phrasebook }

fn opened_with(opening: Str, business: Str) -> Meeting {
  whole_meeting("{opening}\nMotion 1: Bus fares\n{business}")
}

test "a member who is excepted from those present is absent" {
  words = each("except", "with the exception of", "apart from", "other than")
  opening = "All members were present, {words} Councilor Wu."
  meeting = opened_with(opening, "The motion passed 3-1, with Councilor Tsai opposed.")
  expect answers(meeting) == ("yyyN-", []) and meeting.votes[0].citations(4) == [1]
  expect answers(opened_with(opening, "The motion passed unanimously.")) == ("yyyy-", [])
}

test "a tally that needs the excepted member is a contradiction" {
  meeting = opened_with(
    "All members were present, with the exception of Councilor Wu.",
    "The motion passed 4-1, with Councilor Tsai opposed.",
  )
  expect answers(meeting) == ("???N-", [(:conflict(:too_few_members(4, 3)), 3)])
  expect meeting.votes[0].reckoning.tally == :counted(Counts { yes: 4, no: 1 })
}

test "“not all members” puts nobody in the room" {
  meeting = opened_with("Not all members were present.", "The motion passed unanimously.")
  expect answers(meeting) == ("?????", [])
}

test "an exception to a vote is unclear" {
  sentence = each(
    "All members except Councilor Wu voted in favor.",
    "All members other than Councilor Wu voted in favor.",
    "Everyone but Councilor Wu voted for it.",
    "All members (apart from Councilor Wu) voted in favor.",
    "All members voted to approve it except Councilor Wu.",
    "The entire council but Councilor Wu voted for it.",
    "All members voted in favor, with one exception.",
  )
  expect answers_on_fares("The motion passed 4-1. {sentence}") == ("?????", [(:unclear_voters, 4)])
}

test "whoever is excepted from those present is absent, and the rest vote" (
  is_excepted: [Bool; 5],
  words: u8,
  has_titles: Bool,
) {
  if those(is_excepted).is_empty() { return }
  (whole, deed) = each(("All members", "were present"), ("Everyone", "was in attendance"))
  position = each(Position.all)
  names = write_names(those(is_excepted), has_titles)
  opening = write_exception(whole, names, deed, position, words)
  truth = is_excepted.map(is_absent => if is_absent { "-" } else { "y" }).join("")
  expect answers(opened_with(opening, "The motion passed unanimously.")) == (truth, [])
}

test "whoever is excepted from a vote gets none, and the sentence is flagged" (
  is_excepted: [Bool; 5],
  words: u8,
  whole: u8,
  deed: u8,
  has_titles: Bool,
) {
  if those(is_excepted).is_empty() { return }
  sentence = write_exception(
    pick(["All members", "Everyone", "All", "Every member", "All councilors present"], whole),
    write_names(those(is_excepted), has_titles),
    pick(["voted in favor", "voted for it", "voted yes", "voted against", "abstained"], deed),
    each(Position.all),
    words,
  )
  (ballots, flags) = answers_on_fares("The motion passed unanimously. {sentence}")
  expect ballots == "?????" and flags.has((:unclear_voters, 4))
}

test "whoever is excepted from a unanimous result gets no vote" (
  is_excepted: [Bool; 5],
  words: u8,
  has_titles: Bool,
) {
  if those(is_excepted).is_empty() { return }
  names = write_names(those(is_excepted), has_titles)
  position = each(Position.opening, Position.closing_after_comma)
  sentence = write_exception("The motion", names, "passed unanimously", position, words)
  expect answers_on_fares(sentence) == ("?????", [(:unclear_voters, 3)])
}

test "an exception is found across brackets, a colon or a reason" {
  opening = each(
    "All members (except Councilors Wu and Tsai) were present.",
    "All members were present for the vote, except Wu and Tsai.",
    "All members were present; except Wu and Tsai.",
    "All members were present, with the exception of the following members: Wu, Tsai.",
    "All members were present apart from Councilor Wu, who was ill, and Councilor Tsai.",
    "All members were present apart from Wu and Tsai, and Councilor Lin opened the meeting.",
  )
  expect answers(opened_with(opening, "The motion passed unanimously.")) == ("yyy--", [])
}

test "words that look like an exception may be none" {
  (business, ballots) = each(
    ("All members were present but Wu abstained. It passed unanimously.", "yyyyA"),
    ("All members were present, without exception. It passed unanimously.", "yyyyy"),
    ("All members spoke, but Councilor Wu voted against. It passed 4-1.", "yyyyN"),
    ("It passed 4-1. Nobody but Councilor Wu voted against.", "yyyyN"),
    ("It passed 4-1. No one other than Councilor Wu voted against.", "yyyyN"),
    ("It passed 3-2. Besides Councilor Wu, Councilor Tsai voted against.", "yyyNN"),
    ("It passed unanimously, except for clause 4.", "yyyyy"),
  )
  expect answers_on_fares(business) == (ballots, [])
}

expect answers_on_fares("It passed unanimously, with the exception of Wu, who was absent.")
  == ("yyyy-", [])

expect answers_on_fares("Not all members were present. The motion passed unanimously.")
  == ("?????", [(:unclear_attendance, 3)])

test "an exception still works for a volunteer who once taught its words" {
  words = each("with the exception of", "apart from", "other than")
  var phrasebook = Phrasebook()
  phrasebook.teach(:absent, words)
  minutes = "All members were present, {words} Councilor Wu. The motion passed unanimously."
  expect answers(reconstruct(minutes, five, phrasebook)) == ("yyyy-", [])
}
