test "a member can be written in several ways" {
  line = each(
    "Lin Mei-hua, Harbor, 林美華",
    "3\tLin Mei-hua\tHarbor\t林美華",
    "3. Lin Mei-hua (林美華) | Harbor",
    "- Lin Mei-hua (Harbor),,林美華",
  )
  expect parse_roster(line).members
    == [Member { name: "Lin Mei-hua", party: "Harbor", spellings: ["林美華"] }]
}

test "blank lines, a header and repeated names make no members" {
  roster = parse_roster("Name\tParty\n\nLin Mei-hua\n12\nLIN Meihua\nWu, Tsung-han | Harbor")
  expect roster.members.map(member => member.name) == ["Lin Mei-hua", "Wu, Tsung-han"]
  expect roster.repeated == ["LIN Meihua"]
}

expect Member { name: "Lin Mei-hua" }.full_keys().has("meihualin")
expect Member { name: "Mei-hua Lin" }.short_keys() == ["lin"]
expect Member { name: "Panay Kacaw" }.short_keys() == ["panay", "kacaw"]

expect with_spelling("Wu, Harbor\nHsu", "Hsu", "Xu") == "Wu, Harbor\nHsu |  | Xu"
expect with_spelling("Wu, Harbor\nHsu", "Wu", "Woo") == "Wu | Harbor | Woo\nHsu"
expect with_member("Wu\n", "Hsu") == "Wu\nHsu"
