// A departure or an abstention counts even if the minutes don't say whose it was.
import ./five { answers_on_fares }

test "an abstention with no name holds back a unanimous vote" {
  business = each(
    "It passed unanimously, with an abstention.",
    "It passed unanimously, with the opposition abstaining.",
  )
  expect answers_on_fares(business) == ("?????", [(:unclear_voters, 3)])
}

test "so does a departure" {
  departure = each("Two of them left.", "Two members left the building.", "All members left.")
  expect answers_on_fares("{departure} It passed unanimously.")
    == ("?????", [(:unclear_attendance, 3)])
}
