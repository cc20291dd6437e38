// Events are taken as they're written, but nothing is deduced where the clock says otherwise.
import ../testing/five { ballots_on_fares, graded_on_fares, whole_meeting }
import ../testing/shorthand { graded }
import ../testing/wordings { pick }
import ./flags { Severity }

fn after_late_arrival(time: Str) -> (Text, List<(Severity, Int)>) {
  minutes = """
    All members were present except Councilor Wu.
    Councilor Wu arrived at 11:00.
    Motion 1: Bus fares
    At {time} the motion passed unanimously.
    """
  graded(whole_meeting(minutes))
}

test after_late_arrival {
  "10:00"     => ("?????", [(:unclear, 2)])
  "11:00"     => ("yyyyy", [])
  "1:30"      => ("yyyyy", [])
  "1:30 p.m." => ("yyyyy", [])
}

test "a departure that's written below a later vote flags that vote, and stays in its place" {
  business = """
    At 11:00 the motion passed unanimously.
    Motion 2: Parks
    Councilor Wu left at 10:00. The motion passed unanimously.
    """
  expect graded_on_fares(business) == ("????? yyyy-", [(:unclear, 5)])
}

// Each has its minute of the day, and they're close together so that some are equal.
const times: List<(Text, Int)> = [
  ("12:15 a.m.", 15), ("6:30 a.m.", 390), ("7:00", 420), ("9:50", 590), ("10 a.m.", 600),
  ("10:00", 600), ("10:00 AM", 600), ("10.01am", 601), ("11 o'clock", 660), ("noon", 720),
  ("12:00", 720), ("12:30 p.m.", 750), ("1:00", 780), ("13:00", 780), ("1:30pm", 810),
  ("6:59", 1139), ("7:00 P.M.", 1140),
]

// Those with a star are results. Nobody who is named is ever in the room already.
const timed_events: List<Text> = [
  "*At TIME the next motion passed unanimously.",
  "*At TIME, it passed unanimously.",
  "*It passed unanimously at TIME.",
  "*The vote at TIME was unanimous, and it passed.",
  "Wu left at TIME.",
  "At TIME Councilor Wu walked out.",
  "Wu left. Wu arrived at TIME.",
  "Wu left. At about TIME, Wu returned.",
]

data Event { wording: u8, time: u8? }

fn Event.is_vote(self) -> Bool { pick(timed_events, @wording).starts_with("*") }
fn Event.minute(self) -> Int? { times[Int(try @time) % times.size].1 }

fn Event.text(self) -> Text {
  drawn = @time else return if @is_vote() { "It passed unanimously." } else { "Wu left." }
  pick(timed_events, @wording)
    .replace("*", "")
    .replace("TIME", times[Int(drawn) % times.size].0)
    .replace("..", ".")
}

fn is_later(first: Event, second: Event) -> Bool {
  (first.minute(), second.minute()) is (some(a), some(b)) and a > b
}

test "a vote is flagged just if a time contradicts its place, and nothing is reordered" (
  events: List<Event>,
) {
  var minutes = "All members were present.", expected = List<Text>(), is_wu_out = false
  for at, event in events {
    if not event.is_vote() {
      minutes.add("\nThe Mayor spoke.\n{event.text()}")
      is_wu_out = not (event.text().contains("arrived") or event.text().contains("returned"))
      continue
    }

    minutes.add("\nMotion {expected.size + 1}: Fares\n{event.text()}")
    is_contradicted = events[..at].any(door => not door.is_vote() and is_later(door, event))
      or events[at..].any(door => not door.is_vote() and is_later(event, door))
    others = if is_contradicted { "?" } else { "y" }
    expected.push(others.repeat(4) + if is_wu_out { "-" } else { others })
  }

  (ballots, flags) = graded(whole_meeting(minutes))
  expect (minutes, ballots, flags.is_empty()) == (minutes, expected.join(" "), not ballots.has('?'))
}

// Each time goes with its own event.
test ballots_on_fares {
  "Wu left at 9:00, and at 10:00 it passed unanimously."                       => "yyyy-"
  "Wu left at 11:00, and at 10:00 it passed unanimously."                      => "????-"
  "At 11:00 Wu left and at 10:00 it passed unanimously."                       => "????-"
  "It passed unanimously at 10:00, and Wu left at 11:00."                      => "yyyyy"
  "It passed unanimously at 10:00, and Wu left at 9:00."                       => "?????"
  "Wu left at 9:00, followed by Tsai at 11:00. It passed 3-0 at 10:00."        => "???--"
  "Wu left at 11:00. At 10:00 the amendment failed, and it passed 4-0."        => "????- ????-"
  "Wu left at 11:00. At 10:00 Lin moved that fares be cut, and it passed 4-0." => "????-"
  "It passed 5-0 at 11:00. Time passed. Lin said that Wu had left at 10:00."   => "?????"
  "It passed 5-0 at 11:00. Time passed. The opposition walked out at 10:00."   => "?????"
  "It passed 5-0 at 11:00. Time passed. Wu was absent from 10:00."             => "?????"
  "It passed 5-0 at 11:00. The meeting adjourned. Wu left at 10:00."           => "?????"
}

// These aren't the times of a member's movement and a vote in one meeting.
test ballots_on_fares {
  "At 9:00 AM, Wu left. At 7:00 P.M., Tsai left. It passed 3-0."                    => "yyy--"
  "The Mayor arrived at 11:00. It passed 5-0 at 10:00."                             => "yyyyy"
  "Wu left at 9:00 for a 2:00 flight. It passed 4-0 at 10:00."                      => "yyyy-"
  "Wu left at 9:00. Lin moved that buses start at 7:00, and it passed 4-0."         => "yyyy-"
  "Wu left at 9:00. The motion to start buses at 7:00 passed 4-0."                  => "yyyy-"
  "Wu left at 9:00. The committee approved it at 8:00. It passed 4-0."              => "yyyy-"
  "It passed 5-0 at 11:00. The meeting adjourned. Wu left at 10:00. It passed 4-0." => "yyyyy yyyy-"
}
