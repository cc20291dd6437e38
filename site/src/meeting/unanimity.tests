// "Unanimously" gives a vote to everyone in the room, so it's the easiest tally to misuse.
import ../counting/evidence { Choice }
import ./five { answers_on_fares }

test "nobody is added to the roll of a unanimous vote" {
  (business, ballots, side) = each(
    ("It passed unanimously.\nAyes: Lin, Chen, Huang", "YYY??", Choice.yes),
    ("It failed unanimously.\nNoes: Lin, Chen, Huang", "NNN??", Choice.no),
  )
  expect answers_on_fares(business) == (ballots, [(:short_list(side, 3, 5), 4)])
}

test "that roll needn't have those who are accounted for" {
  business = "Wu left. It passed unanimously.\nAyes: Lin, Chen, Huang\nAbstaining: Tsai"
  expect answers_on_fares(business) == ("YYYA-", [])
}

expect answers_on_fares("It passed unanimously, with Wu in favor.") == ("yyyyY", [])
