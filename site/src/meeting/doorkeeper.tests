import ../testing/five { answers_on_fares }
import ../testing/wordings { those, write_names }

const short_roll = "Present: Lin, Chen, Huang"

test "a second roll that leaves members out holds back the votes beside it" {
  (business, sentence) = each(
    ("{short_roll}\nIt passed unanimously.", 3),
    ("It passed unanimously.\n{short_roll}", 4),
    ("{short_roll}\nAbsent: Wu\nIt passed 4-0.", 3),
  )
  (ballots, flags) = answers_on_fares(business)
  expect ballots.starts_with("????") and flags == [(:unclear_attendance, sentence)]
}

test "that ends once they're all accounted for" {
  (sequel, ballots) = each(
    ("Absent: Tsai, Wu", "yyy--"),
    ("Also present: Tsai, Wu", "yyyyy"),
    ("Tsai left. Wu returned.", "yyy-y"),
    ("All members were present.", "yyyyy"),
  )
  expect answers_on_fares("{short_roll}\n{sequel}\nIt passed unanimously.") == (ballots, [])
}

test "a list that adds to the roll, or a remark on one member, is no second roll" {
  business = each("Wu left.\nPresent: Wu", "Staff present: Director Kao", "Wu was present.")
  expect answers_on_fares("{business}\nIt passed unanimously.") == ("yyyyy", [])
}

test "a member who is put both in and out of the room gets no vote" {
  roll = each(
    "Absent was Wu, and Lin, Chen, Huang and Tsai were present.",
    "Absent: Wu, Lin presiding",
    "Absent: Wu\nPresent: Lin, Chen, Huang, Tsai, Wu",
  )
  (ballots, flags) = answers_on_fares("{roll}\nIt passed unanimously.")
  expect ballots == "?????" and not flags.is_empty()
}

test "however the two lists are joined, nobody ends up on the wrong side" (is_out: [Bool; 5]) {
  (absent, present) = (those(is_out), those(is_out.map(out => not out)))
  if absent.is_empty() or present.is_empty() { return }

  (out, inside) = (write_names(absent, false), write_names(present, false))
  halves: List<Text> = [
    each("Absent: {out}", "Absent were {out}", "{out} were absent"),
    each("Present: {inside}", "Present were {inside}", "{inside} were present"),
  ]
  roll = each(halves, halves.reversed()).join(each(", ", ", and ", " and ", "; ", ". "))
  (ballots, flags) = answers_on_fares("{roll}. It passed unanimously.")
  for member, letter in ballots.bytes {
    is_right = letter == if is_out[member] { '-' } else { 'y' }
    expect (roll, is_right or (letter == '?' and not flags.is_empty())) == (roll, true)
  }
}
