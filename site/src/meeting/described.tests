// A description or a reason in a list of names drops nobody from it.
import ../testing/five { five, marked_on_fares, whole_meeting }
import ../testing/shorthand { marked }
import ../testing/wordings { pick, those, unanimous, write_names }

test "a list goes on past a description or a reason" {
  (business, ballots) = each(
    ("Councilor Lin and independent Councilor Huang left. {unanimous}", "-y-yy"),
    ("Councilor Tsai of Hill Towns and Councilor Wu left. {unanimous}", "yyy--"),
    ("{unanimous}\nAbsent: Tsai, on sick leave; Wu, on official business", "yyy--"),
    ("{unanimous}\nAbsent: Tsai [ill], Wu [abroad]", "yyy--"),
    ("{unanimous}\nAbsent: Tsai/Wu", "yyy--"),
    ("{unanimous} Councilor Tsai, of Hill Towns, and Councilor Wu abstained.", "yyyAA"),
  )
  expect (business, marked_on_fares(business)) == (business, (ballots, [], []))
}

test "so do the exceptions to a roll" {
  opening = "All members were present except Councilor Tsai of Hill Towns and Councilor Wu."
  expect marked(whole_meeting("{opening}\nMotion 1: Bus fares\n{unanimous}")) == ("yyy--", [], [])
}

// `@` stands for the list. The letter is what each member in it has, if it's followed.
const lists: List<(Text, Text)> = [
  ("@ left. {unanimous}", "-"),
  ("At 10:20 @ walked out. {unanimous}", "-"),
  ("@ were absent. {unanimous}", "-"),
  ("Absent were @. {unanimous}", "-"),
  ("In the absence of @, the motion passed unanimously.", "-"),
  ("All members were present except @. {unanimous}", "-"),
  ("{unanimous}\nAbsent: @", "-"),
  ("{unanimous} @ abstained.", "A"),
  ("The motion passed unanimously, with @ abstaining.", "A"),
  ("{unanimous}\nAbstaining: @", "A"),
  ("{unanimous}\nNot voting: @", "X"),
  ("The motion passed. @ voted against.", "N"),
  ("The motion passed. Voting against were @.", "N"),
  ("The motion passed.\nNoes: @", "N"),
]

// `@` stands for the member, and PARTY for theirs.
const known_descriptions: List<Text> = [
  "@", "PARTY @", "PARTY caucus leader @", "@ of PARTY", "@ from the PARTY caucus", "@ (PARTY)",
  "@ [PARTY]", "@ [ill]",
]

const other_descriptions: List<Text> = [
  "first-term @", "newly elected @", "the outgoing @", "@, a nurse,", "@, of PARTY,",
  "@, who is new,", "@, on official business,", "@, elected in May,", "@ of the third ward",
  "@ representing the hills", "@ - unwell -",
]

// A member is in the list if they have a `description`.
type Entry { description: u8?, has_title: Bool }

fn write_entries(entries: [Entry], descriptions: [Text], joint: Str) -> Text {
  written = listed(entries).map(at => {
    pick(descriptions, entries[at].description else panic("they're listed"))
      .replace("@", write_names([at], entries[at].has_title))
      .replace("PARTY", five[at].party)
  })

  written.join(joint).replace(",,", ",").replace(",;", ";")
}

// A sentence that began in lower case would be taken for a part of the one before.
fn write_into(list: Str, names: Str) -> Text {
  list.replace(
    "@",
    if list.starts_with("@") or list.contains(". @") {
      names[..1].upper_ascii() + names[1..]
    } else {
      names
    },
  )
}

fn listed(entries: [Entry]) -> List<Int> {
  those(entries.map(entry => entry.description is not none))
}

test "a member's party, or a note in brackets, changes nothing in a list" (entries: [Entry; 5]) {
  if listed(entries).is_empty() { return }

  (list, letter) = each(lists)
  business = write_into(list, write_entries(entries, known_descriptions, each(" and ", "/")))
  rest = if letter == "N" { "?" } else { "y" }
  truth = entries.map(entry => if entry.description is none { "{rest}" } else { letter }).join("")
  expect (business, marked_on_fares(business)) == (business, (truth, [], []))
}

test "whatever describes them, a member in a list has what it says, or else it's flagged" (
  entries: [Entry; 5],
  joint: u8,
) {
  if listed(entries).is_empty() { return }

  names = write_entries(
    entries,
    known_descriptions + other_descriptions,
    pick([" and ", ", ", "; ", ", and "], joint),
  )
  (list, letter) = each(lists)
  business = write_into(list, names).replace(",.", ".").replace(",,", ",")
  (ballots, flags, _) = marked_on_fares(business)
  is_flagged = flags.any(((severity, _)) => severity != :note)
  for member in listed(entries) {
    found = ballots[member..=member]
    if found != letter and not (found == "?" and is_flagged) { panic("dropped from {business}") }
  }
}

test "a description that reports speech hides nobody" {
  asker = "Tsai, who asked to go early,"
  business = each(
    "{asker} left. {unanimous}",
    "{asker} and Wu left. Wu returned. {unanimous}",
    "{asker} and Wu abstained. It passed unanimously, with Wu abstaining.",
    "{unanimous}\nAbsent: {asker} and Wu",
    "Absent were {asker} and Wu. {unanimous}",
    "All members were present except {asker} and Wu. {unanimous}",
  )
  (ballots, flags, _) = marked_on_fares(business)
  expect (business, ballots[3..].has('y')) == (business, false)
  expect ballots.ends_with("--") or flags.any(((severity, _)) => severity == :unclear)
}

const reasons: List<Text> = [
  "", ", on sick leave", ", on official business", " - abroad", ", who is ill", ", on leave",
  " on official business", ", for family reasons", ", hospitalized",
]

test "each absence may have a reason, on one line or several" (drawn: [u8?; 5]) {
  absent = those(drawn.map(reason => reason is not none))
  entries = absent.map(
    member => write_names([member], false) + pick(reasons, drawn[member] else panic("it's drawn"))
  )
  (opening, joint) = each((" ", "; "), (" ", ", "), ("\n", "\n"), ("\n- ", "\n- "))
  business = "{unanimous}\nAbsent:{opening}{entries.join(joint)}"
  truth = drawn.map(reason => if reason is none { "y" } else { "-" }).join("")
  expect (business, marked_on_fares(business)) == (business, (truth, [], []))
}
