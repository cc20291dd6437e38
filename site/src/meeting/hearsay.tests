// What follows "said" or "moved that" is no record, but it may show that a deduction is unsafe.
import ./five { answers_on_fares }

test "a member who is said to have stood aside isn't given a Yes" {
  business = each(
    "It passed unanimously. The Speaker noted that Wu abstained.",
    "It passed unanimously. Wu asked to be recorded as opposed.",
    "Wu, who argued against it, abstained. It passed unanimously.",
    "Lin said the plan was sound, and Wu recused himself. It passed unanimously.",
  )
  expect answers_on_fares(business).0 == "?????"
}

test "nor is one who left in the sentence that moves the question" {
  business = "Lin moved that fares be cut, after which Wu left. It passed unanimously."
  expect answers_on_fares(business) == ("?????", [(:unclear_attendance, 3)])
}

expect answers_on_fares("The Mayor replied, and the opposition walked out. It passed unanimously.")
  == ("?????", [(:unclear_attendance, 3)])
