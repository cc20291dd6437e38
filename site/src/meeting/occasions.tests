// What was so on another day, or for only a part of the meeting, isn't so of this vote.
import ../testing/five { answers_on_fares, whole_meeting }
import ../testing/shorthand { answers }

fn after_roll(roll: Str) -> Text {
  answers(whole_meeting("{roll}\nMotion 1: Bus fares\nIt passed unanimously.")).0
}

const without_wu = "Present: Lin, Chen, Huang, Tsai\nAbsent: Wu"

test "an absent member gets no vote by having been somewhere else" {
  remark = each(" (in attendance at a conference)", "\nWu was present at the last meeting.")
  expect not after_roll("{without_wu}{remark}").ends_with("y")
}

test "nor does one who was there for only a part of the meeting" {
  expect after_roll("Present: Lin, Chen, Huang, Tsai, Wu (from 10:30)") == "?????"
}

expect after_roll("All members of the Finance Committee were present.") == "?????"
expect answers_on_fares("Wu had not arrived. It passed unanimously.") == ("yyyy-", [])
expect answers_on_fares("A similar motion passed unanimously last year.").0 == ""

const other_days: List<Text> = [
  "DEED at the last meeting.", "DEED last week.", "DEED yesterday.", "Last year, DEED.",
  "At the previous session, DEED.", "DEED two years ago.",
]

test "nothing that happened on another day says where a member is, or how they voted" {
  day = each(other_days)
  coming = each("Wu was present", "Wu attended", "Wu presided", "Wu returned")
  roll = "{without_wu}\n{day.replace("DEED", coming)}"
  expect (roll, after_roll(roll) is "yyyy-" | "?????") == (roll, true)

  deed = each("Wu was absent", "Wu left", "Wu abstained", "Wu voted against the budget")
  business = "{day.replace("DEED", deed)} It passed unanimously."
  expect (business, answers_on_fares(business).0 is "yyyyy" | "?????") == (business, true)
}

test "nor does it decide the motion" {
  result = each("a similar motion passed unanimously", "the proposal was rejected 0-5")
  business = "{each(other_days).replace("DEED", result)} The motion passed 3-2."
  expect (business, answers_on_fares(business)) == (business, ("?????", []))
}

test "a presence that has a limit gives no vote" {
  limit = each("until noon", "from 10:30", "only for Motion 2", "for part of the meeting")
  roll = each(
    "Present: Lin, Chen, Huang, Tsai, Wu ({limit})",
    "Present: Lin, Chen, Huang, Tsai, Wu (late)",
    "All members were present. Wu was present {limit}.",
    "All members were present. Wu was not {each("yet present", "in attendance")}.",
    "{without_wu}\nWu was {each("present", "in attendance")} at {each("a funeral", "the ceremony")}.",
    "All members of {each("Hill Towns", "the caucus", "the committee")} were present.",
  )
  expect (roll, after_roll(roll).ends_with("y")) == (roll, false)
}

test "words that only say more about this meeting change nothing" {
  roll = each(
    "All members of the {each("council", "City Council", "assembly")} were present.",
    "All members were present at the {each("regular meeting", "call to order", "County Hall")}.",
    "Present: Lin, Chen, Huang, Tsai, Wu (from Hill Towns)",
    "{without_wu}\nWu was present {each("at the meeting", "in person", "at 10:20", "for the vote")}.",
    "{without_wu}\nWu arrived during the previous item.",
  )
  expect (roll, after_roll(roll)) == (roll, "yyyyy")
}

test "a motion may be about another day" {
  business = each(
    "The council unanimously approved the report of the last meeting.",
    "Last year's accounts were approved unanimously.",
    "The motion to repay what was borrowed last year passed unanimously.",
    "The council unanimously approved pay for work done last year.",
  )
  expect answers_on_fares(business) == ("yyyyy", [])
}

// That's a vote of this meeting, though not on the motion.
expect answers_on_fares("The council unanimously approved the minutes of the last meeting.")
  == ("yyyyy", [(:no_result, 2)])
