// A member who says that they will stand aside gets no vote against their word.
import ./five { answers_on_fares }

const unanimous = "The motion passed unanimously."

test "a member who says that they will stand aside isn't given a Yes" {
  promise = each(
    "would recuse himself",
    "would not vote",
    "will not be voting",
    "would not take part in the vote",
  )
  business = """
    Councilor Wu said that he {promise}. The motion passed {each("unanimously", "5-0")}.
    Motion 2: Parks
    {unanimous}
    """
  expect answers_on_fares(business) == ("????? yyyyy", [(:no_room_for(:no_vote), 3)])
}

test "a vote that bears them out isn't flagged" {
  business = """
    Councilor Wu said that he would not vote.
    The motion passed unanimously, with Councilor Wu not voting.
    """
  expect answers_on_fares(business) == ("yyyyX", [])
}

test "“would not vote for it” is only an opinion" {
  business = """
    Councilor Wu said that he would not vote for it.
    The motion passed 4-1, with Councilor Wu opposed.
    """
  expect answers_on_fares(business) == ("yyyyN", [])
}
