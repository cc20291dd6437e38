// A sentence isn't always about the vote that it stands beside.
import ./five { answers_on_fares }

const unanimous = "It passed unanimously."

test "an abstention under the next heading isn't put on the last vote" {
  business = "{unanimous}\nItem 2\nWu abstained.\n{unanimous}"
  expect answers_on_fares(business) == ("yyyyy yyyyA", [])
}

test "nor is a recusal under a heading that isn't known" {
  business = "{unanimous}\n2. Parks budget\nWu recused himself.\n{unanimous}"
  expect answers_on_fares(business) == ("????? ?????", [(:unclear_voters, 5)])
}

test "a name goes to the decided motion that it's given for" {
  business = "{unanimous}\nMotion 2: Parks\n{unanimous} Wu abstained on Motion 1."
  expect answers_on_fares(business) == ("yyyyA yyyyy", [])
}

test "a recusal from several motions holds back each" {
  business = "Wu recused himself from Motions 1 and 2. {unanimous} Motion 2 passed unanimously."
  expect not answers_on_fares(business).0.has('y')
}
