import ../text/phrases { Phrasebook }
import ../text/roster { parse_roster }
import ./lexicon { Lexicon }
import ./marking { mark_pieces }

pub const many_parties = """
  Lin Mei-hua | Harbor Alliance
  Huang Chih-wei | Independent
  Tsai Ya-ting | Hill Towns
  Wu Tsung-han | Hill Towns
  Ho An-an | Hill Towns Union
  Su Wei | Left Alliance for One People's Island
  Kao Shu-chen (Speaker)
  """

// Returns the words of each whole party.
fn wholes(text: Str) -> List<Text> {
  lexicon = Lexicon(parse_roster(many_parties).members, Phrasebook())
  pieces = mark_pieces(text, lexicon, parties: :every_party)
  whole_parties(Clause { pieces }).map(piece => "{text[piece.start..piece.end]}")
}

test "a party is known by its whole name, with the words around it" {
  name = each("Hill Towns", "Hill Towns Union", "Left Alliance for One People’s Island")
  noun = each("", " caucus", " Party", " bloc", " members", " Councilors", " caucus members")
  party = "{each("", "the ")}{name}{noun}"
  expect wholes(each("It passed, with {party} opposed.", "Noes: Huang, {party}")) == [party]
}

expect wholes("Both Hill Towns and the Harbor Alliance caucus abstained, but not Huang.")
  == ["Hill Towns", "the Harbor Alliance caucus"]

expect wholes("The Harbor Alliance and Hill Towns caucuses abstained.")
  == ["The Harbor Alliance", "Hill Towns caucuses"]

expect wholes("The hill towns caucus abstained.") == ["The hill towns caucus"]

test "no other name is a party" {
  name = each("Hill", "The Harbor caucus", "New Hill Towns", "Hill Towns United", "The hill towns")
  other = each("The Independent members", "The Green caucus", "The opposition", "The Speaker")
  expect wholes("{name} abstained.") == [] and wholes("{other} abstained.") == []
}

pub const parts: List<Text> = [
  "one Hill Towns member",
  "two Hill Towns members",
  "the two Hill Towns councilors",
  "two the Hill Towns members",
  "some Hill Towns members",
  "most of Hill Towns",
  "most of the Hill Towns caucus",
  "half the Hill Towns caucus",
  "members of the Hill Towns caucus",
  "no Hill Towns members",
  "not all the Hill Towns members",
  "the other Hill Towns members",
  "a Hill Towns bloc",
  "some among the Hill Towns caucus",
  "the Hill Towns caucus leader",
  "Hill Towns' whip",
  "the leader of the Hill Towns caucus",
  "a councilor representing the Hill Towns caucus",
  "the Hill Towns members who spoke",
  "the Hill Towns caucus, except Wu,",
  "the Hill Towns caucus other than Wu",
  "Hill Towns (except Wu)",
  "Hill Towns, save Wu,",
  "Hill Towns, but not Wu,",
  "the Hill Towns caucus, with one exception,",
  "the Hill Towns caucus, in part,",
  "the Hill Towns members, most of them,",
  "Hill Towns (1)",
  "Hill Towns (most)",
  "some Harbor Alliance and Hill Towns members",
  "the Harbor Alliance and Hill Towns leaders",
  "members of the Harbor Alliance caucus and the Hill Towns caucus",
]

pub const described: List<Text> = [
  "Hill Towns Councilor Wu",
  "Councilor Wu (Hill Towns)",
  "Wu, Hill Towns,",
  "Wu of Hill Towns",
  "Wu, of the Hill Towns caucus,",
  "Wu - Hill Towns",
  "Hill Towns' Wu",
  "Hill Towns (Wu)",
  "the Hill Towns members, Tsai and Wu,",
  "Harbor Alliance and Hill Towns Councilors Lin and Wu",
  "one member (Hill Towns)",
]

test "a part of a party, or a member's party, is no whole" {
  who = each(parts + described)
  text = each("Then {who} voted against.", "Then {who} protested and abstained.", "Noes: {who}")
  expect (text, wholes(text)) == (text, [])
}

test "an exception may be anywhere in the sentence" {
  text = each(
    "Hill Towns voted against, except for Wu.",
    "Apart from Wu, Hill Towns voted against.",
    "Hill Towns voted against, though one of its members abstained.",
  )
  expect wholes(text) == []
}

expect wholes("Hill Towns abstained, and Harbor Alliance, except Lin, opposed it.")
  == ["Hill Towns"]

expect wholes("Hill Towns abstained, while most of Harbor Alliance opposed it.") == ["Hill Towns"]

expect wholes("The motion to close it except on Sundays passed, with Hill Towns opposed.")
  == ["Hill Towns"]

expect wholes("On Motion 2 the Hill Towns caucus abstained.") == ["the Hill Towns caucus"]
expect wholes("Noes: Harbor Alliance and Hill Towns Councilor Wu") == ["Harbor Alliance"]
expect wholes("The Hill Towns members voting against left.") == []
