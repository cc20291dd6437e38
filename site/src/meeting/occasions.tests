// What was so on another day, or for only a part of the meeting, isn't so of this vote.
import ./five { answers, answers_on_fares, five }
import ./meeting { reconstruct }

fn after_roll(roll: Str) -> Text {
  answers(reconstruct("{roll}\nMotion 1: Bus fares\nIt passed unanimously.", five)).0
}

const without_wu = "Present: Lin, Chen, Huang, Tsai\nAbsent: Wu"

test "an absent member gets no vote by having been somewhere else" {
  remark = each(" (in attendance at a conference)", "\nWu was present at the last meeting.")
  expect not after_roll("{without_wu}{remark}").ends_with("y")
}

test "nor does one who was there for only a part of the meeting" {
  expect after_roll("Present: Lin, Chen, Huang, Tsai, Wu (from 10:30)") == "?????"
}

expect after_roll("All members of the Finance Committee were present.") == "?????"
expect answers_on_fares("Wu had not arrived. It passed unanimously.") == ("yyyy-", [])
expect answers_on_fares("A similar motion passed unanimously last year.").0 == ""
