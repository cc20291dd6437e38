// A sentence isn't always about the vote that it stands beside.
import ../testing/five { answers_on_fares }

const it_passed = "It passed unanimously."

test "an abstention under the next heading isn't put on the last vote" {
  business = "{it_passed}\nItem 2\nWu abstained.\n{it_passed}"
  expect answers_on_fares(business) == ("yyyyy yyyyA", [])
}

test "nor is a recusal under a heading that isn't known" {
  business = "{it_passed}\n2. Parks budget\nWu recused himself.\n{it_passed}"
  expect answers_on_fares(business) == ("????? ?????", [(:unclear_voters, 5)])
}

test "a name goes to the decided motion that it's given for" {
  business = "{it_passed}\nMotion 2: Parks\n{it_passed} Wu abstained on Motion 1."
  expect answers_on_fares(business) == ("yyyyA yyyyy", [])
}

test "a recusal from several motions holds back each" {
  business = "Wu recused himself from Motions 1 and 2. {it_passed} Motion 2 passed unanimously."
  expect not answers_on_fares(business).0.has('y')
}

const headings: List<Text> = [
  "Motion 2: Parks",
  "Motion 2",
  "Item 2",
  "2. Parks budget",
  "Parks budget",
  "The council turned to the parks.",
]

// Wu stands aside from the second of three votes, and from that one alone.
test "wherever it's written, standing aside is neither lost nor put on another vote" {
  deed = each("Wu abstained", "Wu recused himself", "Wu did not vote")
  (heading, moved) = (each(headings), each("", "Lin moved that trees be planted."))
  (before, inside, after) = each(
    ("", "{deed}.", ""),
    ("{deed} on the next item.", "", ""),
    ("{deed} on Motions 2 and 4.", "", ""),
    ("", "", "{deed} on items 2 and 4."),
    ("", "", "{deed} on Motion 2."),
  )

  // "Motion 2" can only be found if a heading gave that number to a motion.
  is_numbered = heading.starts_with("Motion") or heading.starts_with("Item")
  if after.contains("Motion 2") and not is_numbered { return }

  business = """
    {it_passed} {before}
    {heading}
    {inside} {moved} {it_passed}
    Motion 3: Roads
    {it_passed} {after}
    """
  (ballots, flags) = answers_on_fares(business)
  wu = ballots.words().list().map(letters => letters[4])
  expect (business, wu.size) == (business, 3)
  expect wu[0] is 'y' | '?' and wu[2] is 'y' | '?'
  expect (business, wu[1] is 'A' | 'X' or (wu[1] == '?' and not flags.is_empty()))
    == (business, true)
}

test "names that come a little late stay with their vote, unless a motion may have begun" {
  sequel = each("", "Motion 2: Parks\nIt passed.", "Lin moved to adjourn. It passed.")
  business = "It passed 4-1.\nThe Mayor spoke.\nNoes: Wu\n{sequel}"
  (ballots, flags) = answers_on_fares(business)
  expect ballots.starts_with("yyyyN") and flags == []
}

test "a vote on every item is no record of one, but none is deduced against it" {
  scope = each("all items", "both motions", "both", "every motion", "all of the votes")
  business = "It passed 5-0. Motion 2 passed 5-0. Wu voted against {scope}."
  expect answers_on_fares(business) == ("????? ?????", [(:no_room_for(:no), 5)])
}
