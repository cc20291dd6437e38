// A number that stands before "in favor" or "absent" isn't always the number who were.
import ../counting/evidence { Choice }
import ../testing/five { answers_on_fares, meeting_on_fares }

test "the size of the council isn't taken for a tally" {
  business = "It passed. Four of the five members voted in favor."
  expect answers_on_fares(business) == ("?????", [])
  expect meeting_on_fares(business).votes[0].reckoning.tally.count(Choice.yes) == 4
}

const exact_counts: List<Text> = [
  "PART members", "PART of the members", "PART of them", "PART of 5", "PART of the five members",
  "PART out of five councilors", "PART out of the 5 members", "a total of PART members",
]

const loose_counts: List<Text> = [
  "at least PART members", "more than PART members", "about PART councilors",
  "most of the PART members", "a majority of the PART members", "Wu and PART members",
]

const number_words: List<Text> = ["none", "one", "two", "three", "four"]

test "a side has the number of those who took it, and only if that's given exactly" (
  part: u8,
  is_spelled: Bool,
) {
  count = u16(part % 5)
  number = if is_spelled { number_words[Int(count)] } else { "{count}" }
  (wording, expected) =
    each(exact_counts.map(words => (words, some(count))) + loose_counts.map(words => (words, none)))
  (side, verb) = each(
    (Choice.yes, "voted in favor"),
    (Choice.no, "voted against"),
    (Choice.abstain, "abstained"),
  )
  business = "It passed, and {wording.replace("PART", number)} {verb}."
  expect (business, meeting_on_fares(business).votes[0].reckoning.tally.count(side))
    == (business, expected)
}

test "a headcount is read as a tally is" {
  count = each(1, 2)
  wording = each(exact_counts).replace("PART", "{count}")
  (_, flags) = answers_on_fares("Wu left. At noon {wording} were absent. It passed 4-0.")
  expect flags == if count == 1 { [] } else { [(:headcount(:absent, 2, 1), 4)] }
}
