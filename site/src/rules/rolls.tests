// Roll calls: "All members were present", "all other members", and a "Present:" list.
import ../testing/five { answers_on_fares, graded_on_fares, whole_meeting }
import ../testing/shorthand { graded }
import ../testing/wordings { those, unanimous, write_names }

test "the other members are placed, and a later roll call ends a walkout" {
  minutes = """
    Councilor Wu was absent. All other members were present.
    Motion 1: Bus fares
    {unanimous}
    Motion 2: Parks
    The opposition caucus walked out. {unanimous}
    The meeting recessed. All members were present.
    Motion 3: Roads
    {unanimous}
    """
  expect graded(whole_meeting(minutes)) == ("yyyy- ????- yyyy-", [(:unclear, 6)])
}

test "a roll call ends the doubt from an underlined sentence, or from an absence for one vote" {
  (doubt, first) = each(("Wu exited.", "yyyy?"), ("Wu was absent for this vote.", "yyyy-"))
  business = "{doubt} {unanimous} All members were present.\nMotion 2: Parks\n{unanimous}"
  expect graded_on_fares(business).0 == "{first} yyyyy"
}

fn after_roll(roll: Str) -> Text {
  graded(whole_meeting("{roll}\nMotion 1: Bus fares\n{unanimous}")).0
}

const others: List<Text> = [
  "ll other members were present",
  "ll the other councilors were in attendance",
  "ll remaining members were present",
  "ll others were present",
]

test "the others are placed, wherever the absence is written" {
  words = each(others)
  roll = each(
    "Wu was absent. A{words}.",
    "Absent: Wu\nA{words}.",
    "Wu was on leave, and a{words}.",
    "Wu was absent; a{words}.",
    "Apart from Wu, a{words}.",
    "Lin opened the meeting. Wu was absent. A{words}.",
    "Wu was absent. Everyone else was present.",
  )
  expect (roll, after_roll(roll)) == (roll, "yyyy-")
}

test "“all other members” doesn't place whoever they're other than" {
  (roll, words) = (each("", "All members were present. "), each(others))
  (apart, ballots) = each(
    ("Wu sent word that he was ill", "yyyy?"),
    ("Wu exited the chamber", "yyyy?"),
    ("Wu was absent due to illness", "?????"),
    ("The opposition walked out", "?????"),
  )
  minutes = roll + each("{apart}. A{words}.", "{apart}; a{words}.", "{apart}, and a{words}.")
  (found, flags) = graded(whole_meeting("{minutes} {unanimous}"))
  expect (minutes, found, flags.is_empty()) == (minutes, ballots, false)
}

// A roll in general words ends no doubt of its own making, nor one about a member by name.
test after_roll {
  "All members were present except for the opposition."                          => "?????"
  "Wu left a note. The meeting recessed. All members were present."              => "?????"
  "The opposition left. Wu left a note. Time passed. All members were present."  => "?????"
  "Wu left. Two members arrived. The opposition left. All members were present." => "?????"
  "The opposition left. All members of the committee were present."              => "?????"
  "Wu was absent. All other members of the caucus were present."                 => "????-"
  "Wu was absent. Not all other members were present."                           => "????-"
  "The opposition left. All members were present except Wu."                     => "yyyy-"
  "Two members left. All members were present."                                  => "yyyyy"
}

// A list of those present may disagree with the room, or with the list of those absent.

const short_roll = "Present: Lin, Chen, Huang"

test "a second roll that leaves members out holds back the votes beside it" {
  (business, sentence) = each(
    ("{short_roll}\nIt passed unanimously.", 3),
    ("It passed unanimously.\n{short_roll}", 4),
    ("{short_roll}\nAbsent: Wu\nIt passed 4-0.", 3),
  )
  (ballots, flags) = answers_on_fares(business)
  expect ballots.starts_with("????") and flags == [(:unclear_attendance, sentence)]
}

test "a second roll holds back nothing once all whom it left out are accounted for" {
  (sequel, ballots) = each(
    ("Absent: Tsai, Wu", "yyy--"),
    ("Also present: Tsai, Wu", "yyyyy"),
    ("Tsai left. Wu returned.", "yyy-y"),
    ("All members were present.", "yyyyy"),
  )
  expect answers_on_fares("{short_roll}\n{sequel}\nIt passed unanimously.") == (ballots, [])
}

test "a list that adds to the roll, or a remark on one member, is no second roll" {
  business = each("Wu left.\nPresent: Wu", "Staff present: Director Kao", "Wu was present.")
  expect answers_on_fares("{business}\nIt passed unanimously.") == ("yyyyy", [])
}

test "a member who is put both in and out of the room gets no vote" {
  roll = each(
    "Absent was Wu, and Lin, Chen, Huang and Tsai were present.",
    "Absent: Wu, Lin presiding",
    "Absent: Wu\nPresent: Lin, Chen, Huang, Tsai, Wu",
  )
  (ballots, flags) = answers_on_fares("{roll}\nIt passed unanimously.")
  expect ballots == "?????" and not flags.is_empty()
}

test "however the two lists are joined, nobody ends up on the wrong side" (is_out: [Bool; 5]) {
  (absent, present) = (those(is_out), those(is_out.map(out => not out)))
  if absent.is_empty() or present.is_empty() { return }

  (out, inside) = (write_names(absent, false), write_names(present, false))
  halves: List<Text> = [
    each("Absent: {out}", "Absent were {out}", "{out} were absent"),
    each("Present: {inside}", "Present were {inside}", "{inside} were present"),
  ]
  roll = each(halves, halves.reversed()).join(each(", ", ", and ", " and ", "; ", ". "))
  (ballots, flags) = answers_on_fares("{roll}. It passed unanimously.")
  for member, letter in ballots.bytes {
    is_right = letter == if is_out[member] { '-' } else { 'y' }
    expect (roll, is_right or (letter == '?' and not flags.is_empty())) == (roll, true)
  }
}
