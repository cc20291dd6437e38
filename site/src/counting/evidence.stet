// What the minutes say about one vote, with the words taken away.

// Someone can be in the room and take no part, so `no_vote` is always a possibility.
pub table Choice | label: Str     | phrase: Str {
  yes            | "Yes"          | "in favor"
  no             | "No"           | "against"
  abstain        | "Abstained"    | "abstaining"
  no_vote        | "Did not vote" | "not voting"
}

// The choices that a tally can give a number for.
pub const counted_choices: List<Choice> = [:yes, :no, :abstain]

pub type Presence = present | absent | unsure

// `named_twice` is for a member who is given two different votes.
pub type Mention = unnamed | named(Choice) | named_twice

pub data Seat { presence: Presence, mention: Mention = :unnamed }

// An open seat is one whose vote the minutes leave to be worked out.
pub fn Seat.is_open(self) -> Bool { @presence != :absent and @mention == :unnamed }

// A number that the minutes don't give is none, which is not the same as zero.
pub data Counts { yes: u16? = none, no: u16? = none, abstain: u16? = none }

// `none_abstaining` is unanimous too, and has a zero for the names to be compared with.
pub type Tally = counted(Counts) | all_in_favor | all_against | none_abstaining(has_passed: Bool)

pub fn Tally.count(self, choice: Choice) -> u16? {
  match (self, choice) {
    (:counted(counts), :yes) => counts.yes
    (:counted(counts), :no) => counts.no
    (:counted(counts), :abstain) => counts.abstain
    (:all_in_favor | :none_abstaining(true), :no) => 0
    (:all_against | :none_abstaining(false), :yes) => 0
    (:none_abstaining(_), :abstain) => 0
    else => none
  }
}

pub fn Tally.unanimous_choice(self) -> Choice? {
  match self {
    :counted(_) => none
    :all_in_favor | :none_abstaining(true) => :yes
    :all_against | :none_abstaining(false) => :no
  }
}

pub fn count_named(seats: [Seat], choice: Choice) -> Int {
  seats.count(seat => seat.mention == :named(choice))
}

pub fn count_open(seats: [Seat]) -> Int { seats.count(seat => seat.is_open()) }

// Returns how many of the tally's votes for this choice have no name to them.
pub fn count_unnamed(seats: [Seat], tally: Tally, choice: Choice) -> Int {
  counted = tally.count(choice) else return 0
  max(Int(counted) - count_named(seats, choice), 0)
}
