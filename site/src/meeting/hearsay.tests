// What follows "said" or "moved that" is no record, but it may show that a deduction is unsafe.
import ../testing/five { answers_on_fares }

test "a member who is said to have stood aside isn't given a Yes" {
  business = each(
    "It passed unanimously. The Speaker noted that Wu abstained.",
    "It passed unanimously. Wu asked to be recorded as opposed.",
    "Wu, who argued against it, abstained. It passed unanimously.",
    "Lin said the plan was sound, and Wu recused himself. It passed unanimously.",
  )
  expect answers_on_fares(business).0 == "?????"
}

test "nor is one who left in the sentence that moves the question" {
  business = "Lin moved that fares be cut, after which Wu left. It passed unanimously."
  expect answers_on_fares(business) == ("?????", [(:unclear_attendance, 3)])
}

expect answers_on_fares("The Mayor replied, and the opposition walked out. It passed unanimously.")
  == ("?????", [(:unclear_attendance, 3)])

const lead_ins: List<Text> = [
  "The Speaker noted that",
  "Lin said the plan was sound, and",
  "After the Mayor replied,",
  "Lin said it was not sound and",
  "Lin moved that fares be cut, after which",
  "Lin moved that fares be cut and",
]

test "whatever leads up to it, a member who stood aside or left gets no Yes" {
  deed = each("abstained", "recused himself", "did not vote", "left", "walked out")
  (who, tally) = (each("Councilor Wu", "two members", "the opposition"), each("unanimously", "5-0"))
  business = "{each(lead_ins)} {who} {deed}. It passed {tally}."
  (ballots, flags) = answers_on_fares(business)
  expect (business, ballots.ends_with("y"), flags.is_empty()) == (business, false, false)
}

test "a member's own account of a vote is never overruled by a deduction" {
  account = each("said he had", "explained that she", "asked that it be noted that he")
  deed = each("abstained", "voted against", "did not vote")
  business = "Lin left. It passed 3-1, with Tsai opposed. Wu {account} {deed}."
  expect (business, answers_on_fares(business).0) == (business, "-??N?")
}

test "talk that agrees with the record, or is only debate, holds back nothing" {
  (business, ballots) = each(
    ("It passed 4-1, with Wu opposed. Wu said he had voted against it.", "yyyyN"),
    ("It passed unanimously, with Wu abstaining. Wu explained that he abstained.", "yyyyA"),
    ("Wu said he opposed the motion. It passed unanimously.", "yyyyy"),
    ("Wu said he would vote against it. It passed unanimously.", "yyyyy"),
    ("It passed unanimously. Wu said he had been opposed.", "yyyyy"),
    ("Wu asked whether there were any abstentions. It passed unanimously.", "yyyyy"),
    ("Wu said he left it to the Mayor. It passed unanimously.", "yyyyy"),
  )
  expect answers_on_fares(business) == (ballots, [])
}

test "a word of standing aside lasts through the amendments, and ends with the motion" {
  business = """
    Wu said he would abstain. Lin moved an amendment. It passed unanimously.
    The motion passed unanimously. Motion 2 passed unanimously.
    """
  expect answers_on_fares(business) == ("????? ????? yyyyy", [(:no_room_for(:abstain), 3)])
}

expect answers_on_fares(
  "It passed 5-0.\nMotion 2: Plant trees (Wu recused)\nIt passed unanimously."
) == ("yyyyy ?????", [(:no_room_for(:no_vote), 4)])

test "a title that has a phrase in it holds back nothing" {
  title = each("Funds left over", "Students absent with flu", "Deposits returned to the market")
  expect answers_on_fares("It passed 5-0.\nMotion 2: {title}\nIt passed 5-0.")
    == ("yyyyy yyyyy", [])
}
