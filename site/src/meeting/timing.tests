// A vote is taken at its tally or its result, whatever was said of it earlier.
import ./five { answers_on_fares }

test "a member who left before the count gets no vote" {
  business = "There was no objection to a roll call vote. Wu left. It passed 4-1, with Lin opposed."
  expect answers_on_fares(business).0 == "N???-"
}

test "debate that follows a recusal is no vote" {
  expect answers_on_fares("Wu recused himself. Lin opposed the motion. It passed 3-1.")
    == ("????X", [])
}
