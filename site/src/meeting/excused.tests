// An absence for one vote says nothing of the votes after it.
import ../testing/five { graded_on_fares }
import ../testing/wordings { unanimous }

const first_motion = "Councilor Wu was absent for this vote. {unanimous}\nMotion 2: Parks"

test "a member who is absent for one vote is unknown in the next" {
  expect graded_on_fares("{first_motion}\n{unanimous}") == ("yyyy- yyyy?", [(:note, 3)])
}

test "and may be named in it" {
  expect graded_on_fares("{first_motion}\nThe motion passed 4-1, with Councilor Wu opposed.")
    == ("yyyy- yyyyN", [])
}

expect graded_on_fares("{unanimous}\nAbsent for this vote: Wu") == ("yyyy-", [])

const for_one_vote: List<Text> = [
  "Wu was absent for this vote.",
  "Wu was not present for the vote.",
  "Wu was out of the room during the vote.",
  "Wu was excused from this vote.",
  "Wu was absent at the time of the vote.",
  "For this vote, Wu was absent.",
  "Absent for this vote: Wu.",
  "Wu was absent for this item.",
  "Wu was absent for Motion 1.",
]

test "however it's worded or placed, the absence is for that vote and no other" {
  (absence, detail) = (each(for_one_vote), each("", "The tally was 4-0."))
  business = each("{absence}\nIt passed 4-0. {detail}", "It passed 4-0.\n{absence} {detail}")
  (ballots, flags) = graded_on_fares("{business}\nMotion 2: Parks\n{unanimous}")
  expect (business, ballots, flags.map(flag => flag.0)) == (business, "yyyy- yyyy?", [:note])
}

test "a member who was out already, or for longer, stays out" {
  business = each(
    "Wu left. {each(for_one_vote)} {unanimous}",
    "{each(for_one_vote)} Wu left. {unanimous}",
    "Wu was absent. {unanimous}",
    "{unanimous} Wu left before the vote.",
    "Wu was absent for this vote and the rest of the meeting. {unanimous}",
    "Wu was absent for this vote and the next. {unanimous}",
    "Wu was absent for Motion 1 and Motion 2. {unanimous}",
    "Wu was absent for both votes. {unanimous}",
  )
  expect (business, graded_on_fares("{business}\nMotion 2: Parks\n{unanimous}"))
    == (business, ("yyyy- yyyy-", []))
}

const amended = "Lin moved an amendment. The amendment passed unanimously. {unanimous}"

fn before_parks(business: Str) -> Text {
  graded_on_fares("{business}\nMotion 2: Parks\n{unanimous}").0
}

// The absence lasts just until the vote that it's about.
test before_parks {
  "Wu was absent for this vote. {amended}"                               => "yyyy- yyyy? yyyy?"
  "Wu was absent for this motion. {amended}"                             => "yyyy- yyyy- yyyy?"
  "Wu was absent for this vote. It was withdrawn."                       => "yyyy?"
  "Wu was absent for this vote. The Mayor spoke."                        => "yyyy?"
  "It passed 4-1. Wu was absent for the next vote. Tsai voted against."  => "yyyNy yyyy-"
  "{unanimous} The Mayor spoke. Wu was absent for this vote."            => "????? yyyy?"
  "Wu was absent for this vote. It passed 4-1. Wu voted against."        => "????? yyyy?"
  "Wu presided without a vote. Wu was absent for this vote. {unanimous}" => "yyyy- yyyy?"
}
