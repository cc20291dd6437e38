// When something happened: before or after a vote, at a clock time, or on another day.
import ../meeting/flags { Severity }
import ../testing/five { answers_on_fares, ballots_on_fares, graded_on_fares, whole_meeting }
import ../testing/shorthand { answers, graded }
import ../testing/wordings { pick }

// A vote is taken at its tally or its result, whatever was said of it earlier.

test "a member who left before the count gets no vote" {
  business = "There was no objection to a roll call vote. Wu left. It passed 4-1, with Lin opposed."
  expect answers_on_fares(business).0 == "N???-"
}

test "debate that follows a recusal is no vote" {
  expect answers_on_fares("Wu recused himself. Lin opposed the motion. It passed 3-1.")
    == ("????X", [])
}

const preludes: List<Text> = [
  "",
  "There was no objection to a roll call vote.",
  "The Speaker called for a voice vote.",
  "Huang recused himself.",
]

test "whatever came earlier, a vote has the room at its tally, and no debate" {
  (prelude, debate) = (each(preludes), each("", "Lin opposed the motion.", "Lin was in favor."))
  (door, has_left) = each(("", false), ("Wu left.", true), ("Wu left. Wu returned.", false))
  business = "{prelude} {debate} {door} The motion passed 2-1."
  expected =
    "??{if prelude.starts_with("Huang") { "X" } else { "?" }}?{if has_left { "-" } else { "?" }}"
  expect (business, answers_on_fares(business)) == (business, (expected, []))
}

test "nothing is deduced if the room changes between two of a vote's figures" {
  first = each("There was one vote against.", "The vote was 4-1.", "The motion passed.")
  business = """
    {first} Wu left. The tally was 4 in favor and 1 against. Noes: Lin.
    The Speaker declared the motion adopted.
    """
  expect answers_on_fares(business) == ("N????", [(:unclear_timing, 5)])
}

expect answers_on_fares("It passed. The vote was 4-0, with Wu absent.") == ("yyyy-", [])
expect answers_on_fares("Wu voted against. Tsai was also opposed. It passed 3-2.") == ("yyyNN", [])

// Events are taken as they're written, but nothing is deduced where the clock says otherwise.

fn after_late_arrival(time: Str) -> (Text, List<(Severity, Int)>) {
  minutes = """
    All members were present except Councilor Wu.
    Councilor Wu arrived at 11:00.
    Motion 1: Bus fares
    At {time} the motion passed unanimously.
    """
  graded(whole_meeting(minutes))
}

test after_late_arrival {
  "10:00"     => ("?????", [(:unclear, 2)])
  "11:00"     => ("yyyyy", [])
  "1:30"      => ("yyyyy", [])
  "1:30 p.m." => ("yyyyy", [])
}

test "a departure that's written below a later vote flags that vote, and stays in its place" {
  business = """
    At 11:00 the motion passed unanimously.
    Motion 2: Parks
    Councilor Wu left at 10:00. The motion passed unanimously.
    """
  expect graded_on_fares(business) == ("????? yyyy-", [(:unclear, 5)])
}

// Each has its minute of the day, and they're close together so that some are equal.
const times: List<(Text, Int)> = [
  ("12:15 a.m.", 15), ("6:30 a.m.", 390), ("7:00", 420), ("9:50", 590), ("10 a.m.", 600),
  ("10:00", 600), ("10:00 AM", 600), ("10.01am", 601), ("11 o'clock", 660), ("noon", 720),
  ("12:00", 720), ("12:30 p.m.", 750), ("1:00", 780), ("13:00", 780), ("1:30pm", 810),
  ("6:59", 1139), ("7:00 P.M.", 1140),
]

// Those with a star are results. Nobody who is named is ever in the room already.
const timed_events: List<Text> = [
  "*At TIME the next motion passed unanimously.",
  "*At TIME, it passed unanimously.",
  "*It passed unanimously at TIME.",
  "*The vote at TIME was unanimous, and it passed.",
  "Wu left at TIME.",
  "At TIME Councilor Wu walked out.",
  "Wu left. Wu arrived at TIME.",
  "Wu left. At about TIME, Wu returned.",
]

data Event { wording: u8, time: u8? }

fn Event.is_vote(self) -> Bool { pick(timed_events, @wording).starts_with("*") }
fn Event.minute(self) -> Int? { times[Int(try @time) % times.size].1 }

fn Event.text(self) -> Text {
  drawn = @time else return if @is_vote() { "It passed unanimously." } else { "Wu left." }
  pick(timed_events, @wording)
    .replace("*", "")
    .replace("TIME", times[Int(drawn) % times.size].0)
    .replace("..", ".")
}

fn is_later(first: Event, second: Event) -> Bool {
  (first.minute(), second.minute()) is (some(a), some(b)) and a > b
}

test "a vote is flagged just if a time contradicts its place, and nothing is reordered" (
  events: List<Event>,
) {
  var minutes = "All members were present.", expected = List<Text>(), is_wu_out = false
  for at, event in events {
    if not event.is_vote() {
      minutes.add("\nThe Mayor spoke.\n{event.text()}")
      is_wu_out = not (event.text().contains("arrived") or event.text().contains("returned"))
      continue
    }

    minutes.add("\nMotion {expected.size + 1}: Fares\n{event.text()}")
    is_contradicted = events[..at].any(door => not door.is_vote() and is_later(door, event))
      or events[at..].any(door => not door.is_vote() and is_later(event, door))
    others = if is_contradicted { "?" } else { "y" }
    expected.push(others.repeat(4) + if is_wu_out { "-" } else { others })
  }

  (ballots, flags) = graded(whole_meeting(minutes))
  expect (minutes, ballots, flags.is_empty()) == (minutes, expected.join(" "), not ballots.has('?'))
}

// Each time goes with its own event.
test ballots_on_fares {
  "Wu left at 9:00, and at 10:00 it passed unanimously."                       => "yyyy-"
  "Wu left at 11:00, and at 10:00 it passed unanimously."                      => "????-"
  "At 11:00 Wu left and at 10:00 it passed unanimously."                       => "????-"
  "It passed unanimously at 10:00, and Wu left at 11:00."                      => "yyyyy"
  "It passed unanimously at 10:00, and Wu left at 9:00."                       => "?????"
  "Wu left at 9:00, followed by Tsai at 11:00. It passed 3-0 at 10:00."        => "???--"
  "Wu left at 11:00. At 10:00 the amendment failed, and it passed 4-0."        => "????- ????-"
  "Wu left at 11:00. At 10:00 Lin moved that fares be cut, and it passed 4-0." => "????-"
  "It passed 5-0 at 11:00. Time passed. Lin said that Wu had left at 10:00."   => "?????"
  "It passed 5-0 at 11:00. Time passed. The opposition walked out at 10:00."   => "?????"
  "It passed 5-0 at 11:00. Time passed. Wu was absent from 10:00."             => "?????"
  "It passed 5-0 at 11:00. The meeting adjourned. Wu left at 10:00."           => "?????"
}

// These aren't the times of a member's movement and a vote in one meeting.
test ballots_on_fares {
  "At 9:00 AM, Wu left. At 7:00 P.M., Tsai left. It passed 3-0."                    => "yyy--"
  "The Mayor arrived at 11:00. It passed 5-0 at 10:00."                             => "yyyyy"
  "Wu left at 9:00 for a 2:00 flight. It passed 4-0 at 10:00."                      => "yyyy-"
  "Wu left at 9:00. Lin moved that buses start at 7:00, and it passed 4-0."         => "yyyy-"
  "Wu left at 9:00. The motion to start buses at 7:00 passed 4-0."                  => "yyyy-"
  "Wu left at 9:00. The committee approved it at 8:00. It passed 4-0."              => "yyyy-"
  "It passed 5-0 at 11:00. The meeting adjourned. Wu left at 10:00. It passed 4-0." => "yyyyy yyyy-"
}

// What was so on another day, or for only a part of the meeting, isn't so of this vote.

fn after_roll(roll: Str) -> Text {
  answers(whole_meeting("{roll}\nMotion 1: Bus fares\nIt passed unanimously.")).0
}

const without_wu = "Present: Lin, Chen, Huang, Tsai\nAbsent: Wu"

test "an absent member gets no vote by having been somewhere else" {
  remark = each(" (in attendance at a conference)", "\nWu was present at the last meeting.")
  expect not after_roll("{without_wu}{remark}").ends_with("y")
}

test "a member who was there for only a part of the meeting gets no vote" {
  expect after_roll("Present: Lin, Chen, Huang, Tsai, Wu (from 10:30)") == "?????"
}

expect after_roll("All members of the Finance Committee were present.") == "?????"
expect answers_on_fares("Wu had not arrived. It passed unanimously.") == ("yyyy-", [])
expect answers_on_fares("A similar motion passed unanimously last year.").0 == ""

const other_days: List<Text> = [
  "DEED at the last meeting.", "DEED last week.", "DEED yesterday.", "Last year, DEED.",
  "At the previous session, DEED.", "DEED two years ago.",
]

test "nothing that happened on another day says where a member is, or how they voted" {
  day = each(other_days)
  coming = each("Wu was present", "Wu attended", "Wu presided", "Wu returned")
  roll = "{without_wu}\n{day.replace("DEED", coming)}"
  expect (roll, after_roll(roll) is "yyyy-" | "?????") == (roll, true)

  deed = each("Wu was absent", "Wu left", "Wu abstained", "Wu voted against the budget")
  business = "{day.replace("DEED", deed)} It passed unanimously."
  expect (business, answers_on_fares(business).0 is "yyyyy" | "?????") == (business, true)
}

test "a result on another day doesn't decide the motion" {
  result = each("a similar motion passed unanimously", "the proposal was rejected 0-5")
  business = "{each(other_days).replace("DEED", result)} The motion passed 3-2."
  expect (business, answers_on_fares(business)) == (business, ("?????", []))
}

test "a presence that has a limit gives no vote" {
  limit = each("until noon", "from 10:30", "only for Motion 2", "for part of the meeting")
  roll = each(
    "Present: Lin, Chen, Huang, Tsai, Wu ({limit})",
    "Present: Lin, Chen, Huang, Tsai, Wu (late)",
    "All members were present. Wu was present {limit}.",
    "All members were present. Wu was not {each("yet present", "in attendance")}.",
    "{without_wu}\nWu was {each("present", "in attendance")} at {each("a funeral", "the ceremony")}.",
    "All members of {each("Hill Towns", "the caucus", "the committee")} were present.",
  )
  expect (roll, after_roll(roll).ends_with("y")) == (roll, false)
}

test "words that only say more about this meeting change nothing" {
  roll = each(
    "All members of the {each("council", "City Council", "assembly")} were present.",
    "All members were present at the {each("regular meeting", "call to order", "County Hall")}.",
    "Present: Lin, Chen, Huang, Tsai, Wu (from Hill Towns)",
    "{without_wu}\nWu was present {each("at the meeting", "in person", "at 10:20", "for the vote")}.",
    "{without_wu}\nWu arrived during the previous item.",
  )
  expect (roll, after_roll(roll)) == (roll, "yyyyy")
}

test "a motion may be about another day" {
  business = each(
    "The council unanimously approved the report of the last meeting.",
    "Last year's accounts were approved unanimously.",
    "The motion to repay what was borrowed last year passed unanimously.",
    "The council unanimously approved pay for work done last year.",
  )
  expect answers_on_fares(business) == ("yyyyy", [])
}

// That's a vote of this meeting, though not on the motion.
expect answers_on_fares("The council unanimously approved the minutes of the last meeting.")
  == ("yyyyy", [(:no_result, 2)])
