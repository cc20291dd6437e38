// Draws runs of comings, goings, doubts and votes, and compares them with a plain account of who is
// known to be in the room. The account is written from README.md.
import ../../testing/five { whole_meeting }
import ../../testing/shorthand { graded }
import ../../testing/wordings { debate, pick, write_names }
import ../flags { Severity }

type MemberId = Int where 0 <= it < 5

type Step =
  | unread(MemberId, words: u8)
  | debate(MemberId, words: u8)
  | door(MemberId)
  | take_chair(MemberId)
  | walkout
  | roll_call(is_of_others: Bool)
  | unanimous
  | opposed_by(MemberId)
  | missed_by(MemberId, layout: u8)

// `doubted_in` is the sentence since which they aren't known to be in the room, and `may_have_gone`
// says that they may have been in a walkout.
data Person {
  is_out: Bool = false,
  is_silent: Bool = false,
  doubted_in: Int? = none,
  may_have_gone: Bool = false,
}

// `people` are as they were at the vote.
data Division { sentence: Int, people: List<Person>, opponent: Int?, is_unclear: Bool }

data Account {
  lines: List<Text>,
  people: List<Person>,
  divisions: List<Division> = [],
  walkouts: List<Int> = [],
}

const unknown_deeds: List<Text> = [
  "exited the chamber", "declined to vote", "slipped away", "was not in the room for the vote",
  "followed", "thanked the staff and went home",
]

// The number says which of the lines has the absence.
const missed_votes: List<(Text, Int)> = [
  ("WHO was absent for the next vote.|RESULT.", 0),
  ("RESULT.|WHO was absent for this vote.", 1),
  ("RESULT.|Absent for this vote: WHO.", 1),
  ("RESULT, with WHO absent during the vote.", 0),
]

fn Account.miss_vote(edit self, member: Int, layout: u8) {
  (pattern, absence_at) = missed_votes[Int(layout) % missed_votes.size]
  (first, was_out) = (@lines.size + 1, @people[member].is_out)
  text = pattern
    .replace("WHO", write_names([member], true))
    .replace("RESULT", "Motion {@divisions.size + 1} passed unanimously")
  @lines += text.split_text("|").map(line => "{line}")

  // A flag isn't taken back for what's written after the result.
  is_flagged_first = absence_at == 1 and @is_unclear()
  @people[member] = Person { is_out: true }
  is_unclear = is_flagged_first or @is_unclear()
  @divisions.push(Division { sentence: @lines.size, people: @people, opponent: none, is_unclear })
  if not was_out { @people[member] = Person { doubted_in: first + absence_at } }
}

fn Account.say(edit self, member: Int, deed: Str) {
  @lines.push("{write_names([member], true)} {deed}.")
}

fn Person.doubt(edit self, sentence: Int) {
  if not @is_out and not @may_have_gone { @doubted_in = @doubted_in else sentence }
}

fn Account.is_unclear(self) -> Bool { @people.any(person => person.may_have_gone) }

fn Account.divide(edit self, tally: Str, opponent: Int?) {
  @lines.push("Motion {@divisions.size + 1} passed {tally}.")
  @divisions.push(Division {
    sentence: @lines.size,
    people: @people,
    opponent,
    is_unclear: @is_unclear(),
  })
}

fn Account.follow(edit self, step: Step) {
  match step {
    :unread(member, words) => {
      @say(member, pick(unknown_deeds, words))
      sentence = @lines.size
      @people[member].doubt(sentence)
      if edit @divisions.last() is some(division) and division.sentence == sentence - 1 {
        division.people[member].doubt(sentence)
      }
    }
    :debate(member, words) =>
      @lines.push("{pick(debate, words).replace("@", write_names([member], true))}.")
    :door(member) => {
      person = copy @people[member]
      if person.is_silent { return }
      is_leaving = not person.is_out and person.doubted_in is none and not person.may_have_gone
      @say(member, if is_leaving { "left" } else { "returned" })
      @people[member] = Person { is_out: is_leaving }
    }
    :take_chair(member) => {
      if @people[member].is_silent { return }
      @say(member, "took the chair")
      for edit person in @people { person.is_silent = false }
      @people[member] = Person {}
    }
    :missed_by(member, layout) => if not @people[member].is_silent { @miss_vote(member, layout) }
    :walkout => {
      @lines.push("The opposition walked out.")
      if @people.any(person => not person.is_out and not person.may_have_gone) {
        @walkouts.push(@lines.size)
      }

      for edit person in @people { person.may_have_gone = not person.is_out }
    }
    :roll_call(is_of_others) => {
      @lines += if is_of_others {
        ["The Mayor was absent.", "All other members were present."]
      } else {
        ["The meeting recessed.", "All members were present."]
      }

      for edit person in @people { (person.doubted_in, person.may_have_gone) = (none, false) }
    }
    :unanimous => @divide("unanimously", none)
    :opposed_by(member) => {
      voters = @people.count(person => not person.is_out and not person.is_silent)
      if voters < 3 or @people[member].is_out or @people[member].is_silent { return }
      @divide("{voters - 1}-1, with {write_names([member], true)} opposed", member)
      @people[member].doubted_in = none
    }
  }
}

fn Division.letter(self, member: Int) -> Text {
  person = @people[member]
  if person.is_out { return "-" }
  if person.is_silent and not person.may_have_gone { return "X" }
  if @opponent == member { return "N" }
  if @is_unclear { return "?" }
  if @opponent is none and person.doubted_in is not none { "?" } else { "y" }
}

// Each walkout is flagged, and there's one note for each sentence that cost a deduction.
fn Account.flags(self) -> List<(Severity, Int)> {
  var cited = Set<Int>()
  for division in @divisions {
    if division.is_unclear { continue }
    for member, person in division.people {
      if division.letter(member) == "?" and person.doubted_in is some(sentence) {
        _ = cited.add(sentence)
      }
    }
  }

  @walkouts.map(sentence => (Severity.unclear, sentence))
    + cited.keys().sorted().map(sentence => (Severity.note, sentence))
}

test "a member has a vote from “unanimously” just while they're known to be in the room" (
  silent_chair: MemberId?,
  steps: List<Step>,
) {
  var account = Account { lines: ["All members were present."], people: List.filled(5, Person {}) }
  if silent_chair is some(member) {
    account.say(member, "presided without a vote")
    account.people[member].is_silent = true
  }

  for step in steps { account.follow(step) }

  minutes = account.lines.join("\n")
  ballots =
    account.divisions.map(division => List.filled_by(5, member => division.letter(member)).join(""))
  expect (minutes, graded(whole_meeting(minutes)))
    == (minutes, (ballots.join(" "), account.flags()))
}
