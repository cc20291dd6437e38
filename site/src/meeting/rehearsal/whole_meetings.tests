// Invents whole meetings, writes their minutes, and compares all that's read with what was meant.
import ../five { five }
import ../meeting { reconstruct }
import ../shorthand { letters }
import ./accounts { Account }
import ./divisions { Division }
import ./scribe { Door, Habits, MemberId, Person, Roll, Scribe }

type Event = door(Door) | decision(Division)

data Plan {
  habits: Habits,
  is_late: [Bool; 5],
  roll: Roll,
  silent_chair: MemberId?,
  events: List<Event>,
}

// Returns the minutes, and an account of each vote in them.
fn Plan.write(self) -> (Text, List<Account>) {
  people = @is_late.map(is_late => Person { is_inside: not is_late })
  var scribe = Scribe { habits: @habits, people }, accounts = List<Account>()
  scribe.call_roll(@roll)
  if @silent_chair is some(member) { scribe.seat_chair(member) }

  for event in @events {
    match event {
      :door(door) => scribe.open_door(door)
      :decision(division) => {
        motion = "Motion {accounts.size + 1}"
        scribe.put_line("{motion}: Bus fares")
        accounts.push(division.write(edit scribe, motion, "The motion"))
      }
    }
  }

  (scribe.text, accounts)
}

test "a whole meeting gives just the votes that its minutes settle" (plan: Plan) {
  (minutes, accounts) = plan.write()
  meeting = reconstruct(minutes, five)
  expect (minutes, letters(meeting)) == (minutes, accounts.map(account => account.letters()))
  expect (minutes, meeting.flags) == (minutes, [])

  for at, vote in meeting.votes {
    account = accounts[at]
    expect meeting.agenda.full_name(vote.record.question) == account.question

    // Whatever is said of a member is what they really did.
    for member, truth in account.truth {
      ballot = vote.ballot(member)
      if ballot == :absent { expect truth is none }
      if ballot.choice() is some(choice) { expect choice == (truth else :no_vote) }
    }
  }
}
