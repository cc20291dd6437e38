import ./roster { parse_roster }

fn listed(text: Str) -> List<(Text, List<Int>)> {
  parties_of(parse_roster(text).members).values().map(party => (party.name, party.members))
}

expect listed("Lin | Hill Towns\nWu | Hill Towns Union\nHo | HILL-TOWNS\nSu | 民進黨")
  == [("Hill Towns", [0, 2]), ("Hill Towns Union", [1]), ("民進黨", [3])]

test "an independent has no party" {
  party = each("", "Independent", "independents", "The Independents", "None", "N/A", "-", "0")
  expect listed("Lin | {party}") == []
}
