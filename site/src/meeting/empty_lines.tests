// A label with nobody after it doesn't part a vote from the lines under it.
import ../testing/five { graded_on_fares }
import ../testing/wordings { pick }
import ./flags { Severity }

test "an absence under an empty line counts for the vote" {
  lines = each("Noes:\nAbstain:", "Noes: -", "Noes: (none)\nRecusals: None")
  expect graded_on_fares("The motion passed unanimously.\n{lines}\nAbsent: Wu") == ("yyyy-", [])
}

expect graded_on_fares("The motion passed 4-1.\nNoes: Wu\nAbstain:\nAbsent: Tsai")
  == ("???-N", [(:contradiction, 3)])

const labels: List<Text> = [
  "Noes", "Abstain", "Abstentions", "Not voting", "Recusals", "Absent", "Excused", "Those against",
]

const blanks: List<Text> = [":", ": -", ": —", ": N/A", ": ____", ":\n-", ":\n"]

// Each is a vote's first line, and then its others.
const accounts: List<List<Text>> = [
  ["The motion passed unanimously.", "Absent: Wu"],
  ["The motion passed unanimously.", "Abstaining: Lin", "Absent: Tsai", "On leave: Wu"],
  ["The motion passed 4-1.", "Nays: Wu", "Absent: Tsai"],
  ["The motion passed 3-1.", "Ayes: Lin, Chen, Huang", "Nays: Wu", "Absent: Tsai"],
  ["The motion passed unanimously.", "Councilor Wu was absent."],
  ["The motion passed unanimously.", "Councilor Wu left."],
  ["The motion passed unanimously.", "Councilor Wu abstained."],
  ["The motion passed unanimously.", "Councilor Wu was not in the room."],
  ["The motion passed unanimously.", "Councilor Wu went home."],
  ["The committee approved it 2-1.", "Nays: Wu", "The motion passed unanimously."],
]

// It goes above the line with this place.
type EmptyLine { place: u8, label: u8, blank: u8 }

fn ballots_and_severities(lines: [Text]) -> (Text, List<Severity>) {
  (ballots, flags) = graded_on_fares(lines.join("\n"))
  (ballots, flags.map(((severity, _)) => severity))
}

test "empty lines change no ballot and no flag" (empty_lines: [EmptyLine?; 3]) {
  account = each(accounts)
  var lines = copy account
  for drawn in empty_lines {
    EmptyLine { place, label, blank } = drawn else continue
    at = 1 + Int(place) % (lines.size - 1)

    // A sentence under "Absent:" is about an absence.
    if pick(labels, label) is "Absent" | "Excused" and not lines[at].has(':') { continue }
    lines.insert(at, pick(labels, label) + pick(blanks, blank))
  }

  expect (lines, ballots_and_severities(lines)) == (lines, ballots_and_severities(account))
}

expect graded_on_fares("The motion passed unanimously.\nAfternoon session:\nAbsent: Wu")
  == ("yyyyy", [])
