// Who is in a list of names, however it's set out.
import ../meeting/meeting { Meeting }
import ../testing/five { five, marked_on_fares, meeting_on_fares, whole_meeting }
import ../testing/shorthand { answers, marked }
import ../testing/wordings { Layout, pick, those, unanimous, write_list, write_names }

// A list of names gives the same votes and flags, whether it's on one line or several.

fn cites_name(meeting: Meeting, member: Int) -> Bool {
  meeting.sentence_text(meeting.votes[0].citations(member)[0]).contains(five[member].name)
}

test "each line of a list is read, and cited" {
  (first, second) = each(("", ""), ("- ", "- "), ("1. ", "2. "))
  meeting = meeting_on_fares("""
    The motion passed three to two, with these members opposed:
    {first}Tsai Ya-ting
    {second}Wu Tsung-han
    """)
  expect answers(meeting) == ("yyyNN", []) and cites_name(meeting, 3) and cites_name(meeting, 4)
}

test "a list ends at the first line that holds anything but names" {
  minutes = """
    Present:
    Lin Mei-hua
    Chen Kuan-yu
    Huang Chih-wei
    Tsai Ya-ting
    Absent:
    Wu Tsung-han
    Motion 1: Bus fares
    The motion passed 3-1.
    Noes:
    1. Tsai Ya-ting
    Councilor Lin thanked the staff.
    """
  expect answers(whole_meeting(minutes)) == ("yyyN-", [])
}

type Standing = yes | no | abstain | absent

// `stranger` is where a name that isn't on the roster is listed, and `miscount` spoils the tally.
data Roll { standings: [Standing; 5], stranger: Standing?, miscount: Bool, afterword: u8 }

fn write_roll(roll: Roll, layout: Layout, is_one_line: Bool) -> Text {
  var lists = List<Text>()
  for (label, standings) in [
    ("Present:", [Standing.yes, :no, :abstain].list()),
    ("Absent:", [Standing.absent].list()),
    ("Ayes:", [Standing.yes].list()),
    ("These members voted against:", [Standing.no].list()),
    ("Abstaining:", [Standing.abstain].list()),
  ] {
    members = those(roll.standings.map(standing => standings.has(standing)))
    var names = members.map(member => write_names([member], layout.has_titles))
    if roll.stranger is some(standing) and standings.has(standing) { names.push("Kao Shu-chen") }
    lists.push(write_list(label, names, layout, is_one_line))
  }

  yes = roll.standings.count(standing => standing == :yes) + if roll.miscount { 1 } else { 0 }
  no = roll.standings.count(standing => standing == :no)
  afterword = pick(["", "Councilor Lin thanked the staff.\n", "New Business\n"], roll.afterword)
  result = "The motion {if yes > no { "passed" } else { "failed" }} {yes}-{no}.\n"
  [
    lists[0],
    lists[1],
    afterword,
    "Motion 1: Fares\n",
    result,
    lists[2],
    lists[3],
    lists[4],
    afterword,
  ].join("")
}

test "a list reads the same on one line as on several" (roll: Roll, layout: Layout) {
  meeting = whole_meeting(write_roll(roll, layout, false))
  expect answers(meeting) == answers(whole_meeting(write_roll(roll, layout, true)))

  truth = roll.standings.map(standing => ["Y", "N", "A", "-"][Int(standing)]).join("")
  expect answers(meeting).0 == truth
  expect roll.miscount or roll.stranger is not none or meeting.flags == []
  for member in 0..5 {
    cited = meeting.sentence_text(meeting.votes[0].citations(member)[0])
    expect cited.contains(write_names([member], layout.has_titles))
  }
}

fn noes(lines: Str) -> Meeting { meeting_on_fares("The motion passed 3-2.\nNoes:{lines}") }

test "a list may have a count, other kinds of number or a heading after it" {
  lines = each(
    "\nTsai\nWu",
    " 2\nTsai\nWu",
    "\n1 Tsai.\n2 Wu.",
    "\ni. Ms. Tsai; and\nii. Mr. Wu",
    "\n一、Tsai\n二、Wu",
    "\no Tsai (Hill Towns)\no Wu (Hill Towns)",
    "\n2 (Tsai, Wu)",
    "\nTsai\nWu\nBus Fares\nLin Mei-hua",
    "\n1. Tsai\n2. Wu\n3. Councilor Lin thanked the staff.",
  )
  expect answers(noes(lines)) == ("yyyNN", [])
}

test "wrapped text is still joined" {
  lines = each(
    "\nTsai Ya-ting, Wu\nTsung-han",
    " Tsai Ya-ting, Wu Tsung-\nhan",
    " Tsai Ya-ting and\nWu Tsung-han. The meeting adjourned.",
    " Councilor Tsai Ya-ting (of the Hill Towns party, ward 2)\nWu Tsung-han. It was noon.",
  )
  expect answers(noes(lines)) == ("yyyNN", [])
}

test "a name that isn't on the roster is flagged, and the list goes on" {
  expect answers(noes(each("\nPanay Kacaw (Independent)\nTsai", "\nTsai\nPanay Kacaw")))
    == ("???N?", [(:unknown_name("Panay Kacaw"), 4)])
}

expect answers(noes("\nCouncilor Lin thanked the staff.")) == ("?????", [])

test "a number is no tally, even before a name that has more after it" {
  expect answers(meeting_on_fares("It passed 4-0.\nAbsent:\n2. Wu, who was ill")) == ("yyyy-", [])
}

test "a list may be of exceptions" {
  minutes = "All members were present, apart from:\n- Wu\n- Tsai\nThe motion passed unanimously."
  expect answers(whole_meeting(minutes)) == ("yyy--", [])
}

// A description or a reason in a list of names drops nobody from it.

test "a list goes on past a description or a reason" {
  (business, ballots) = each(
    ("Councilor Lin and independent Councilor Huang left. {unanimous}", "-y-yy"),
    ("Councilor Tsai of Hill Towns and Councilor Wu left. {unanimous}", "yyy--"),
    ("{unanimous}\nAbsent: Tsai, on sick leave; Wu, on official business", "yyy--"),
    ("{unanimous}\nAbsent: Tsai [ill], Wu [abroad]", "yyy--"),
    ("{unanimous}\nAbsent: Tsai/Wu", "yyy--"),
    ("{unanimous} Councilor Tsai, of Hill Towns, and Councilor Wu abstained.", "yyyAA"),
  )
  expect (business, marked_on_fares(business)) == (business, (ballots, [], []))
}

test "the exceptions to a roll go on past a description" {
  opening = "All members were present except Councilor Tsai of Hill Towns and Councilor Wu."
  expect marked(whole_meeting("{opening}\nMotion 1: Bus fares\n{unanimous}")) == ("yyy--", [], [])
}

// `@` stands for the list. The letter is what each member in it has, if it's followed.
const listings: List<(Text, Text)> = [
  ("@ left. {unanimous}", "-"),
  ("At 10:20 @ walked out. {unanimous}", "-"),
  ("@ were absent. {unanimous}", "-"),
  ("Absent were @. {unanimous}", "-"),
  ("In the absence of @, the motion passed unanimously.", "-"),
  ("All members were present except @. {unanimous}", "-"),
  ("{unanimous}\nAbsent: @", "-"),
  ("{unanimous} @ abstained.", "A"),
  ("The motion passed unanimously, with @ abstaining.", "A"),
  ("{unanimous}\nAbstaining: @", "A"),
  ("{unanimous}\nNot voting: @", "X"),
  ("The motion passed. @ voted against.", "N"),
  ("The motion passed. Voting against were @.", "N"),
  ("The motion passed.\nNoes: @", "N"),
]

// `@` stands for the member, and PARTY for theirs.
const known_descriptions: List<Text> = [
  "@", "PARTY @", "PARTY caucus leader @", "@ of PARTY", "@ from the PARTY caucus", "@ (PARTY)",
  "@ [PARTY]", "@ [ill]",
]

const other_descriptions: List<Text> = [
  "first-term @", "newly elected @", "the outgoing @", "@, a nurse,", "@, of PARTY,",
  "@, who is new,", "@, on official business,", "@, elected in May,", "@ of the third ward",
  "@ representing the hills", "@ - unwell -",
]

// A member is in the list if they have a `description`.
type Entry { description: u8?, has_title: Bool }

fn write_entries(entries: [Entry], descriptions: [Text], joint: Str) -> Text {
  written = listed(entries).map(at => {
    pick(descriptions, entries[at].description else panic("they're listed"))
      .replace("@", write_names([at], entries[at].has_title))
      .replace("PARTY", five[at].party)
  })

  written.join(joint).replace(",,", ",").replace(",;", ";")
}

// A sentence that began in lower case would be taken for a part of the one before.
fn write_into(list: Str, names: Str) -> Text {
  list.replace(
    "@",
    if list.starts_with("@") or list.contains(". @") {
      names[..1].upper_ascii() + names[1..]
    } else {
      names
    },
  )
}

fn listed(entries: [Entry]) -> List<Int> {
  those(entries.map(entry => entry.description is not none))
}

test "a member's party, or a note in brackets, changes nothing in a list" (entries: [Entry; 5]) {
  if listed(entries).is_empty() { return }

  (list, letter) = each(listings)
  business = write_into(list, write_entries(entries, known_descriptions, each(" and ", "/")))
  rest = if letter == "N" { "?" } else { "y" }
  truth = entries.map(entry => if entry.description is none { "{rest}" } else { letter }).join("")
  expect (business, marked_on_fares(business)) == (business, (truth, [], []))
}

test "whatever describes them, a member in a list has what it says, or else it's flagged" (
  entries: [Entry; 5],
  joint: u8,
) {
  if listed(entries).is_empty() { return }

  names = write_entries(
    entries,
    known_descriptions + other_descriptions,
    pick([" and ", ", ", "; ", ", and "], joint),
  )
  (list, letter) = each(listings)
  business = write_into(list, names).replace(",.", ".").replace(",,", ",")
  (ballots, flags, _) = marked_on_fares(business)
  is_flagged = flags.any(((severity, _)) => severity != :note)
  for member in listed(entries) {
    found = ballots[member..=member]
    if found != letter and not (found == "?" and is_flagged) { panic("dropped from {business}") }
  }
}

test "a description that reports speech hides nobody" {
  asker = "Tsai, who asked to go early,"
  business = each(
    "{asker} left. {unanimous}",
    "{asker} and Wu left. Wu returned. {unanimous}",
    "{asker} and Wu abstained. It passed unanimously, with Wu abstaining.",
    "{unanimous}\nAbsent: {asker} and Wu",
    "Absent were {asker} and Wu. {unanimous}",
    "All members were present except {asker} and Wu. {unanimous}",
  )
  (ballots, flags, _) = marked_on_fares(business)
  expect (business, ballots[3..].has('y')) == (business, false)
  expect ballots.ends_with("--") or flags.any(((severity, _)) => severity == :unclear)
}

const reasons: List<Text> = [
  "", ", on sick leave", ", on official business", " - abroad", ", who is ill", ", on leave",
  " on official business", ", for family reasons", ", hospitalized",
]

test "each absence may have a reason, on one line or several" (drawn: [u8?; 5]) {
  absent = those(drawn.map(reason => reason is not none))
  entries = absent.map(
    member => write_names([member], false) + pick(reasons, drawn[member] else panic("it's drawn"))
  )
  (opening, joint) = each((" ", "; "), (" ", ", "), ("\n", "\n"), ("\n- ", "\n- "))
  business = "{unanimous}\nAbsent:{opening}{entries.join(joint)}"
  truth = drawn.map(reason => if reason is none { "y" } else { "-" }).join("")
  expect (business, marked_on_fares(business)) == (business, (truth, [], []))
}

// A signature under a list is no part of it.

test "the Speaker's signature doesn't vote" {
  noes = each("Noes: Tsai, Wu", "Noes:\nTsai\nWu")
  expect marked_on_fares("The motion passed.\n{noes}\n\nSpeaker Lin Mei-hua") == ("???NN", [], [5])
}

const signatures: List<Text> = [
  "Speaker Lin Mei-hua",
  "Deputy Speaker Lin",
  "Chairperson Lin Mei-hua.",
  "Council President Lin Mei-hua",
  "Lin Mei-hua, Speaker",
  "Lin Mei-hua (Chair)",
  "Lin Mei-hua - speaker",
  "Lin Mei-hua\nSpeaker",
  "Speaker\nLin Mei-hua",
  "Speaker Lin Mei-hua, Deputy Speaker Chen Kuan-yu",
  "Speaker Lin Mei-hua\nCouncilor Chen Kuan-yu",
  "Secretary-General Ko Wen-ming\nSpeaker Lin Mei-hua",
]

test "however a list is set out, a signature adds nobody to it" (
  layout: Layout,
  is_one_line: Bool,
  has_names: Bool,
) {
  (label, letters) = each(("Noes:", "NN"), ("Abstaining:", "AA"), ("Absent:", "--"))
  list = if has_names {
    write_list(label, ["Tsai", "Wu"], layout, is_one_line)
  } else {
    "{label}\n"
  }

  business = "The motion passed.\n{list}\n{each(signatures)}"
  (ballots, flags, _) = marked_on_fares(business)
  expect (business, ballots, flags)
    == (business, if has_names { "???{letters}" } else { "?????" }, [])
}

test "an officer who is plainly in the list stays in it" {
  noes = each(
    "Noes: Wu\nSpeaker Lin",
    "Noes: Wu and\n\nSpeaker Lin",
    "Noes:\n\n1. Wu\n\n2. Speaker Lin",
    "Noes:\n\nSpeaker Lin\n\nCouncilor Wu",
    "Noes:\n\nSpeaker Lin, Councilor Wu",
  )
  expect (noes, marked_on_fares("It passed 3-2.\n{noes}")) == (noes, ("NyyyN", [], []))
}

test "names that an office has cut off from their list get no vote from “unanimously”" {
  business = "It passed unanimously.\nAbsent:\n\nTsai\n\nSpeaker Lin\n\nWu"
  expect marked_on_fares(business) == ("?yy-?", [(:note, 5), (:note, 6)], [5, 6])
}

expect marked(whole_meeting("Present:\n\nSpeaker Lin\nChen\nHuang\nIt passed unanimously."))
  == ("yyy??", [], [])
