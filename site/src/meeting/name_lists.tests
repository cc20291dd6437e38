// A list of names gives the same votes and flags, whether it's on one line or several.
import ../testing/five { five, meeting_on_fares, whole_meeting }
import ../testing/shorthand { answers }
import ../testing/wordings { Layout, pick, those, write_list, write_names }
import ./meeting { Meeting }

fn cites_name(meeting: Meeting, member: Int) -> Bool {
  meeting.sentence_text(meeting.votes[0].citations(member)[0]).contains(five[member].name)
}

test "each line of a list is read, and cited" {
  (first, second) = each(("", ""), ("- ", "- "), ("1. ", "2. "))
  meeting = meeting_on_fares("""
    The motion passed three to two, with these members opposed:
    {first}Tsai Ya-ting
    {second}Wu Tsung-han
    """)
  expect answers(meeting) == ("yyyNN", []) and cites_name(meeting, 3) and cites_name(meeting, 4)
}

test "a list ends at the first line that holds anything but names" {
  minutes = """
    Present:
    Lin Mei-hua
    Chen Kuan-yu
    Huang Chih-wei
    Tsai Ya-ting
    Absent:
    Wu Tsung-han
    Motion 1: Bus fares
    The motion passed 3-1.
    Noes:
    1. Tsai Ya-ting
    Councilor Lin thanked the staff.
    """
  expect answers(whole_meeting(minutes)) == ("yyyN-", [])
}

type Standing = yes | no | abstain | absent

// `stranger` is where a name that isn't on the roster is listed, and `miscount` spoils the tally.
data Roll { standings: [Standing; 5], stranger: Standing?, miscount: Bool, afterword: u8 }

fn write_roll(roll: Roll, layout: Layout, is_one_line: Bool) -> Text {
  var lists = List<Text>()
  for (label, standings) in [
    ("Present:", [Standing.yes, :no, :abstain].list()),
    ("Absent:", [Standing.absent].list()),
    ("Ayes:", [Standing.yes].list()),
    ("These members voted against:", [Standing.no].list()),
    ("Abstaining:", [Standing.abstain].list()),
  ] {
    members = those(roll.standings.map(standing => standings.has(standing)))
    var names = members.map(member => write_names([member], layout.has_titles))
    if roll.stranger is some(standing) and standings.has(standing) { names.push("Kao Shu-chen") }
    lists.push(write_list(label, names, layout, is_one_line))
  }

  yes = roll.standings.count(standing => standing == :yes) + if roll.miscount { 1 } else { 0 }
  no = roll.standings.count(standing => standing == :no)
  afterword = pick(["", "Councilor Lin thanked the staff.\n", "New Business\n"], roll.afterword)
  result = "The motion {if yes > no { "passed" } else { "failed" }} {yes}-{no}.\n"
  [
    lists[0],
    lists[1],
    afterword,
    "Motion 1: Fares\n",
    result,
    lists[2],
    lists[3],
    lists[4],
    afterword,
  ].join("")
}

test "a list reads the same on one line as on several" (roll: Roll, layout: Layout) {
  meeting = whole_meeting(write_roll(roll, layout, false))
  expect answers(meeting) == answers(whole_meeting(write_roll(roll, layout, true)))

  truth = roll.standings.map(standing => ["Y", "N", "A", "-"][Int(standing)]).join("")
  expect answers(meeting).0 == truth
  expect roll.miscount or roll.stranger is not none or meeting.flags == []
  for member in 0..5 {
    cited = meeting.sentence_text(meeting.votes[0].citations(member)[0])
    expect cited.contains(write_names([member], layout.has_titles))
  }
}

fn noes(lines: Str) -> Meeting { meeting_on_fares("The motion passed 3-2.\nNoes:{lines}") }

test "other ways to set out a list" {
  lines = each(
    "\nTsai\nWu",
    " 2\nTsai\nWu",
    "\n1 Tsai.\n2 Wu.",
    "\ni. Ms. Tsai; and\nii. Mr. Wu",
    "\n一、Tsai\n二、Wu",
    "\no Tsai (Hill Towns)\no Wu (Hill Towns)",
    "\n2 (Tsai, Wu)",
    "\nTsai\nWu\nBus Fares\nLin Mei-hua",
    "\n1. Tsai\n2. Wu\n3. Councilor Lin thanked the staff.",
  )
  expect answers(noes(lines)) == ("yyyNN", [])
}

test "wrapped text is still joined" {
  lines = each(
    "\nTsai Ya-ting, Wu\nTsung-han",
    " Tsai Ya-ting, Wu Tsung-\nhan",
    " Tsai Ya-ting and\nWu Tsung-han. The meeting adjourned.",
    " Councilor Tsai Ya-ting (of the Hill Towns party, ward 2)\nWu Tsung-han. It was noon.",
  )
  expect answers(noes(lines)) == ("yyyNN", [])
}

test "a name that isn't on the roster is flagged, and the list goes on" {
  expect answers(noes(each("\nPanay Kacaw (Independent)\nTsai", "\nTsai\nPanay Kacaw")))
    == ("???N?", [(:unknown_name("Panay Kacaw"), 4)])
}

expect answers(noes("\nCouncilor Lin thanked the staff.")) == ("?????", [])

test "a number is no tally, even before a name that has more after it" {
  expect answers(meeting_on_fares("It passed 4-0.\nAbsent:\n2. Wu, who was ill")) == ("yyyy-", [])
}

test "a list may be of exceptions" {
  minutes = "All members were present, apart from:\n- Wu\n- Tsai\nThe motion passed unanimously."
  expect answers(whole_meeting(minutes)) == ("yyy--", [])
}
