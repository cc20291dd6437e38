// A party's vote doesn't go to a member whom the minutes give a reason of their own to be away.
import ../testing/five { answers_on_fares, five, meeting_on_fares, whole_meeting }
import ../testing/shorthand { answers, marked }
import ../testing/wordings { write_names }

const vote = "The motion passed 3-1, with Hill Towns opposed."

test "a member who is underlined by name, or left off the roll, is passed over with a note" {
  meeting = each(
    meeting_on_fares("Councilor Wu stormed out. {vote}"),
    whole_meeting("Present: Lin, Chen, Huang, Tsai\nMotion 1: Bus fares\n{vote}"),
  )
  expect answers(meeting).0 == "???N?"
  expect meeting.flags is [flag]
    and flag.problem.severity == :note
    and flag.message(meeting.members).contains("Wu Tsung-han")
}

test "so is one who only arrives later" {
  minutes = """
    Four members were present.
    Motion 1: Bus fares
    The motion passed, with Hill Towns opposed.
    Motion 2: Parks
    Councilor Wu arrived late.
    """
  expect answers(whole_meeting(minutes)).0 == "???N?"
}

expect answers(
  whole_meeting("Motion 1: Bus fares\nThe motion passed 3-2, with Hill Towns opposed.")
) == ("yyyNN", [])

// `@` stands for the vote, and WHO for the member. NAMES are the other four.
const ways_to_be_away: List<Text> = [
  "All members were present. WHO slipped away. @",
  "All members were present. @ WHO was not in the room for the vote.",
  "All members were present. WHO slipped away. Hill Towns protested. @",
  "All members were present. Hill Towns protested. WHO slipped away. @",
  "All members were present. WHO slipped away. WHO seconded the motion. @",
  "WHO slipped away. @",
  "WHO sent word of an illness. All other members were present. @",
  "Present: NAMES\n@",
  "Present: NAMES\nHill Towns protested. @",
  "NAMES were present. @",
  "@\nPresent: NAMES",
  "All members were present. The meeting recessed.\nPresent: NAMES\n@",
  "@\nMotion 2: Parks\nWHO arrived.",
  "Four members were present. @\nMotion 2: Parks\nThe Mayor spoke. WHO entered the chamber.",
]

const party_votes: List<Text> = [
  "Motion 1 passed 3-1, with Hill Towns opposed.",
  "The Hill Towns caucus voted against. The motion passed 3-1.",
  "Motion 1 passed 3-1.\nNoes: Hill Towns\n",
  "Motion 1 passed 3-1, the Hill Towns members dissenting.",
]

fn write_minutes(pattern: Str, member: Int, party_vote: Str) -> Text {
  pattern
    .replace("@", party_vote)
    .replace("WHO", write_names([member], true))
    .replace("NAMES", write_names([0, 1, 2, 7 - member], false))
}

test "however a member was away, only the other has the vote, and a true tally is no contradiction" {
  (member, ballots) = each((3, "????N"), (4, "???N?"))
  minutes = write_minutes(each(ways_to_be_away), member, each(party_votes))
  meeting = whole_meeting(minutes)
  expect (minutes, answers(meeting).0, meeting.votes[0].is_contradicted())
    == (minutes, ballots, false)
  expect meeting.votes[0].flags.any(
    flag => flag.message(meeting.members).contains(five[member].name)
  )
}

test "nor is a tally that has the whole party" {
  party_vote = each(party_votes).replace("3-1", "3-2")
  minutes = write_minutes(each(ways_to_be_away), 4, party_vote)
  expect (minutes, whole_meeting(minutes).votes[0].is_contradicted()) == (minutes, false)
}

test "a member who has been seen since has the vote" {
  pattern = each(
    "All members were present. WHO slipped away. WHO returned. @",
    "All members were present. WHO slipped away. The Mayor spoke. All members were present. @",
    "Present: NAMES\nWHO arrived. @",
    "Present: NAMES\nPresent: WHO\n@",
    "Present: NAMES\nAll other members were present. @",
    "Present: NAMES\nMotion 2 failed, with WHO in favor.\nMotion 1: Fares\n@",
    "@\nMotion 2: Parks\nWHO left. WHO returned.",
    "@\nThe meeting was adjourned. The next one opened. WHO arrived.",
    "Present: NAMES\nThe meeting was adjourned. @",
  )
  minutes = write_minutes(pattern, 4, each(party_votes).replace("3-1", "3-2"))
  expect (minutes, answers(whole_meeting(minutes)).0.ends_with("yyyNN")) == (minutes, true)
}

test "a member who is off the roll has their party's vote once they've been named as voting" {
  minutes = """
    Present: Lin, Chen, Huang, Tsai
    Motion 1: Bus fares
    The motion passed 4-1, with Wu opposed.
    Motion 2: Parks
    The motion passed 3-2, with Hill Towns opposed.
    Motion 3: Roads
    The motion passed unanimously.
    """
  expect answers(whole_meeting(minutes)) == ("yyyyN yyyNN yyyy?", [(:only_by_party(4), 5)])
}

test "a party's vote passes over a member whose absence for one vote has ended" {
  business = """
    Councilor Wu was absent for this vote. The motion passed unanimously.
    Motion 2: Parks
    {vote}
    """
  expect answers_on_fares(business) == ("yyyy- ???N?", [(:passed_over(4, :no), 3)])
}

test "a list that's short only of a member who was passed over is unclear, and no contradiction" {
  meeting = meeting_on_fares("Councilor Wu stormed out. The motion passed 3-2.\nNoes: Hill Towns")
  expect answers(meeting) == ("???N?", [(:unclear_voters, 5), (:passed_over(4, :no), 3)])
  expect marked(meeting).2 == [3]
}
