// A vote is taken at its tally or its result, whatever was said of it earlier.
import ../testing/five { answers_on_fares }

test "a member who left before the count gets no vote" {
  business = "There was no objection to a roll call vote. Wu left. It passed 4-1, with Lin opposed."
  expect answers_on_fares(business).0 == "N???-"
}

test "debate that follows a recusal is no vote" {
  expect answers_on_fares("Wu recused himself. Lin opposed the motion. It passed 3-1.")
    == ("????X", [])
}

const preludes: List<Text> = [
  "",
  "There was no objection to a roll call vote.",
  "The Speaker called for a voice vote.",
  "Huang recused himself.",
]

test "whatever came earlier, a vote has the room at its tally, and no debate" {
  (prelude, debate) = (each(preludes), each("", "Lin opposed the motion.", "Lin was in favor."))
  (door, has_left) = each(("", false), ("Wu left.", true), ("Wu left. Wu returned.", false))
  business = "{prelude} {debate} {door} The motion passed 2-1."
  expected =
    "??{if prelude.starts_with("Huang") { "X" } else { "?" }}?{if has_left { "-" } else { "?" }}"
  expect (business, answers_on_fares(business)) == (business, (expected, []))
}

test "nothing is deduced if the room changes between two of a vote's figures" {
  first = each("There was one vote against.", "The vote was 4-1.", "The motion passed.")
  business = """
    {first} Wu left. The tally was 4 in favor and 1 against. Noes: Lin.
    The Speaker declared the motion adopted.
    """
  expect answers_on_fares(business) == ("N????", [(:unclear_timing, 5)])
}

expect answers_on_fares("It passed. The vote was 4-0, with Wu absent.") == ("yyyy-", [])
expect answers_on_fares("Wu voted against. Tsai was also opposed. It passed 3-2.") == ("yyyNN", [])
