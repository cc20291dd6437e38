import ../testing/wordings { many_parties, party_descriptions, party_parts }
import ../text/phrases { Phrasebook }
import ../text/roster { parse_roster }
import ./lexicon { Lexicon }
import ./marking { mark_pieces }

// Returns the words of each whole party.
fn wholes(text: Str) -> List<Text> {
  lexicon = Lexicon(parse_roster(many_parties).members, Phrasebook())
  pieces = mark_pieces(text, lexicon, parties: :every_party)
  whole_parties(Clause { pieces }).map(piece => "{text[piece.start..piece.end]}")
}

test "a party is known by its whole name, with the words around it" {
  name = each("Hill Towns", "Hill Towns Union", "Left Alliance for One People’s Island")
  noun = each("", " caucus", " Party", " bloc", " members", " Councilors", " caucus members")
  party = "{each("", "the ")}{name}{noun}"
  expect wholes(each("It passed, with {party} opposed.", "Noes: Huang, {party}")) == [party]
}

expect wholes("Both Hill Towns and the Harbor Alliance caucus abstained, but not Huang.")
  == ["Hill Towns", "the Harbor Alliance caucus"]

expect wholes("The Harbor Alliance and Hill Towns caucuses abstained.")
  == ["The Harbor Alliance", "Hill Towns caucuses"]

expect wholes("The hill towns caucus abstained.") == ["The hill towns caucus"]

test "no other name is a party" {
  name = each("Hill", "The Harbor caucus", "New Hill Towns", "Hill Towns United", "The hill towns")
  other = each("The Independent members", "The Green caucus", "The opposition", "The Speaker")
  expect wholes("{name} abstained.") == [] and wholes("{other} abstained.") == []
}

test "a part of a party, or a member's party, is no whole" {
  who = each(party_parts + party_descriptions)
  text = each("Then {who} voted against.", "Then {who} protested and abstained.", "Noes: {who}")
  expect (text, wholes(text)) == (text, [])
}

test "an exception may be anywhere in the sentence" {
  text = each(
    "Hill Towns voted against, except for Wu.",
    "Apart from Wu, Hill Towns voted against.",
    "Hill Towns voted against, though one of its members abstained.",
  )
  expect wholes(text) == []
}

expect wholes("Hill Towns abstained, and Harbor Alliance, except Lin, opposed it.")
  == ["Hill Towns"]

expect wholes("Hill Towns abstained, while most of Harbor Alliance opposed it.") == ["Hill Towns"]

expect wholes("The motion to close it except on Sundays passed, with Hill Towns opposed.")
  == ["Hill Towns"]

expect wholes("On Motion 2 the Hill Towns caucus abstained.") == ["the Hill Towns caucus"]
expect wholes("Noes: Harbor Alliance and Hill Towns Councilor Wu") == ["Harbor Alliance"]
expect wholes("The Hill Towns members voting against left.") == []
