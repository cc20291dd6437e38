// Invents whole meetings, writes their minutes, and compares all that's read with what was meant.
import ../../counting/evidence { Counts, Tally }
import ../../testing/five { whole_meeting }
import ../../testing/shorthand { letters }
import ../../testing/wordings { CommitteeWords, write_committee_result }
import ./accounts { Account }
import ./divisions { Division }
import ./scribe { Door, Habits, MemberId, Person, Roll, Scribe }

// These may come at any point in the business.
type Aside =
  | door(Door)
  | committee(pattern: u8, CommitteeWords)
  | walkout(leaves: [Bool; 5], group: u8)
  | roll_call

data Amendment { mover: MemberId, is_moved_in_passive: Bool, debate: Asides, division: Division }

// `interval` comes directly after the motion's vote.
data Item { debate: Asides, amendments: Amendments, division: Division, interval: Asides }

type Asides = List<Aside> where it.size <= 3
type Amendments = List<Amendment> where it.size <= 3
type Items = List<Item> where 1 <= it.size <= 4

pub data Plan {
  habits: Habits,
  is_late: [Bool; 5],
  roll: Roll,
  silent_chair: MemberId?,
  items: Items,
}

fn write_asides(asides: [Aside], edit scribe: Scribe) {
  for aside in asides {
    match aside {
      :door(door) => scribe.open_door(door)
      :committee(pattern, drawn) => scribe.say(write_committee_result(pattern, drawn))
      :walkout(leaves, group) => scribe.walk_out(leaves, group)
      :roll_call => {
        scribe.say("The roll was called again.")
        scribe.call_roll(:both_lists)
      }
    }
  }
}

fn Item.write(self, edit scribe: Scribe, motion: Str, edit accounts: List<Account>) {
  scribe.put_line("{motion}: Bus fares")
  write_asides(@debate, edit scribe)
  for at, amendment in @amendments {
    mover = scribe.names([amendment.mover])
    scribe.say(
      if amendment.is_moved_in_passive {
        "An amendment was moved by {mover}."
      } else {
        "{mover} moved an amendment to spare the night buses."
      }
    )

    write_asides(amendment.debate, edit scribe)
    question = "Amendment {at + 1} to {motion}"
    accounts.push(amendment.division.write(edit scribe, question, "The amendment"))
  }

  subject = if @amendments.size == 1 { "The motion as amended" } else { "The motion" }
  accounts.push(@division.write(edit scribe, motion, subject))
  write_asides(@interval, edit scribe)
}

// Returns the minutes, and an account of each vote in them.
pub fn Plan.write(self) -> (Text, List<Account>) {
  people = @is_late.map(is_late => Person { is_inside: not is_late })
  var scribe = Scribe { habits: @habits, people }, accounts = List<Account>()
  scribe.call_roll(@roll)
  if @silent_chair is some(member) { scribe.seat_chair(member) }

  for at, item in @items { item.write(edit scribe, "Motion {at + 1}", edit accounts) }
  (scribe.text, accounts)
}

test "a whole meeting gives just the votes and the flags that its minutes call for" (plan: Plan) {
  (minutes, accounts) = plan.write()
  meeting = whole_meeting(minutes)
  expect (minutes, letters(meeting)) == (minutes, accounts.map(account => account.letters()))

  for at, vote in meeting.votes {
    account = accounts[at]
    expect meeting.agenda.full_name(vote.record.question) == account.question
    expect (minutes, vote.is_contradicted()) == (minutes, account.is_contradictory())
    expect vote.flags.any(flag => flag.problem.severity == :unclear) == account.is_unclear
    expect account.has_slip or vote.flags.all(flag => flag.problem.severity == :unclear)
    expect vote.flags.all(flag => meeting.flags.has(flag))
    expect vote.reckoning.tally == written_tally(account)
  }

  // Only a walkout is flagged apart from the votes.
  for flag in meeting.flags {
    expect meeting.votes.any(vote => vote.flags.has(flag))
      or (flag.problem == :unclear_attendance
        and meeting.sentence_text(flag.sentence).starts_with("At noon"))
  }
}

fn written_tally(account: Account) -> Tally {
  if account.unanimous is some(side) {
    return if side == :yes { :all_in_favor } else { :all_against }
  }

  counts = Map.of(account.counts, ((side, count)) => (side, u16(count)))
  :counted(Counts { yes: counts.get(:yes), no: counts.get(:no), abstain: counts.get(:abstain) })
}

test "where the minutes make no slip, whatever is said of a member is true" (plan: Plan) {
  (minutes, accounts) = plan.write()
  for at, vote in whole_meeting(minutes).votes {
    if accounts[at].has_slip { continue }
    for member, truth in accounts[at].truth {
      ballot = vote.ballot(member)
      if ballot == :absent { expect truth is none }

      // Someone who was out did not vote.
      if ballot.choice() is some(choice) { expect choice == (truth else :no_vote) }
    }
  }
}
