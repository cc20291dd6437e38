// A sentence that names a member, and gave the reader nothing, may have taken them out of the room.
import ./five { graded_on_fares }

const unanimous = "The motion passed unanimously."

fn three_motions(opening: Str) -> Text {
  """
    {opening} {unanimous}
    Motion 2: Parks
    The motion passed 4-1, with Councilor Wu opposed.
    Motion 3: Roads
    {unanimous}
    """
}

test "“unanimously” gives no vote to a member who is named in an underlined sentence" {
  deed = each("exited the chamber", "declined to vote")
  expect graded_on_fares(three_motions("Councilor Wu {deed}."))
    == ("yyyy? yyyyN yyyyy", [(:note, 3)])
}

expect graded_on_fares(three_motions("Councilor Wu thanked the staff."))
  == ("yyyyy yyyyN yyyyy", [])

test "that covers the vote in the sentence before" {
  expect graded_on_fares("{unanimous} Councilor Wu was not in the room for the vote.")
    == ("yyyy?", [(:note, 4)])
}

test "a tally that leaves one possibility still gives them a vote" {
  business = "Councilor Wu exited the chamber. The motion passed 4-1, with Councilor Tsai opposed."
  expect graded_on_fares(business) == ("yyyNy", [])
}
