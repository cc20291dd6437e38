import ./five { answers_on_fares }

const short_roll = "Present: Lin, Chen, Huang"

test "a second roll that leaves members out holds back the votes beside it" {
  (business, sentence) = each(
    ("{short_roll}\nIt passed unanimously.", 3),
    ("It passed unanimously.\n{short_roll}", 4),
    ("{short_roll}\nAbsent: Wu\nIt passed 4-0.", 3),
  )
  (ballots, flags) = answers_on_fares(business)
  expect ballots.starts_with("????") and flags == [(:unclear_attendance, sentence)]
}

test "that ends once they're all accounted for" {
  (sequel, ballots) = each(
    ("Absent: Tsai, Wu", "yyy--"),
    ("Also present: Tsai, Wu", "yyyyy"),
    ("Tsai left. Wu returned.", "yyy-y"),
    ("All members were present.", "yyyyy"),
  )
  expect answers_on_fares("{short_roll}\n{sequel}\nIt passed unanimously.") == (ballots, [])
}

test "a list that adds to the roll, or a remark on one member, is no second roll" {
  business = each("Wu left.\nPresent: Wu", "Staff present: Director Kao", "Wu was present.")
  expect answers_on_fares("{business}\nIt passed unanimously.") == ("yyyyy", [])
}

test "a member who is put both in and out of the room gets no vote" {
  roll = each(
    "Absent was Wu, and Lin, Chen, Huang and Tsai were present.",
    "Absent: Wu, Lin presiding",
    "Absent: Wu\nPresent: Lin, Chen, Huang, Tsai, Wu",
  )
  (ballots, flags) = answers_on_fares("{roll}\nIt passed unanimously.")
  expect ballots == "?????" and not flags.is_empty()
}
