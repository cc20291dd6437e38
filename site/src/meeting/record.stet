// Gathers what the minutes say about one vote, which may be spread over several sentences.
import json { Json }

import ../counting/evidence { Choice, Counts, Tally }
import ../reading/pieces { Score }
import ../reading/statements { Outcome, VoteFact }
import ../text/parties { Party }
import ./away { Ground }
import ./flags { Flag }
import ./room { Room }
import ./written { first_number_for, is_as_written, is_kept_or_flagged }

// How to read "failed seven to four". A motion that needs two thirds can fail with seven in favor.
pub type LosingOrder = unsettled | larger_is_against | first_is_in_favor
pub LosingOrder is Json

// If it has a `party`, the minutes name that, and not the member.
pub type Naming {
  pub readonly member: Int,
  pub readonly choice: Choice,
  pub readonly sentence: Int,
  pub readonly is_in_full_list: Bool,
  pub readonly party: Party?,
}
  // A party's vote goes only to its own members.
  claim if @party is some(party) { party.members.has(@member) }

pub fn Naming.new(
  member: Int,
  choice: Choice,
  sentence: Int,
  is_in_full_list: Bool = false,
) -> Naming {
  Naming { member, choice, sentence, is_in_full_list, party: none }
}

pub fn party_namings(
  party: Party,
  choice: Choice,
  sentence: Int,
  is_in_full_list: Bool,
) -> List<Naming> {
  party.members.map(member => Naming { member, choice, sentence, is_in_full_list, party })
}

// The minutes tell of `count` members who made this choice, but don't record it against a name.
// They may be anyone, unless `among` narrows that down. One that `bars_unanimity` may set apart a
// member who isn't named, as a vote by "the Speaker" does, so "unanimously" gives nobody a vote.
pub data Hint {
  choice: Choice,
  sentence: Int,
  count: u16 = 1,
  among: List<Int>? = none,
  bars_unanimity: Bool = false,
}

pub fn Hint.candidates(self, member_count: Size) -> List<Int> {
  @among else List.filled_by(member_count, member => member)
}

pub type Figure = score(Score) | counted(Choice, u16) | unanimous

// `sentence` is the first to give a result or a figure, and `room` is as it was then.
pub data Taken { sentence: Int, room: Room }

pub data Record {
  question: Int,
  taken: Taken? = none,
  outcome: Outcome? = none,
  // The sentence that gave the outcome.
  decided_in: Int? = none,
  is_by_consent: Bool = false,
  figures: List<(Figure, Int)> = [],
  namings: List<Naming> = [],
  hints: List<Hint> = [],
  // The sentences in which members stood aside from the main motion, who aren't accounted for in
  // this vote. They're no hints, since a tally in numbers needs no room for them.
  earlier_recusals: List<Int> = [],
  // The members who have a reason of their own to be thought away from this vote. Their party's
  // vote passes over them.
  maybe_away: Map<Int, Ground> = Map(),
  // What "dissenting" seems to say, and where. It waits here until the result is known.
  dissents: List<(VoteFact, Int)> = [],
  sentences: List<Int> = [],
  doubts: List<Flag> = [],
}

// A recusal, or a word on how the vote will be taken, may come long before this.
pub fn Record.is_counted(self) -> Bool {
  @outcome is not none or not @figures.is_empty() or not @dissents.is_empty()
}

// Puts the figures together as they're written, and adds a flag for any that can't be.
pub fn Record.tally(self, order: LosingOrder, edit flags: List<Flag>) -> Tally {
  claim is_as_written(result, self, order)

  claim every entry in @figures { is_kept_or_flagged(entry, result, flags, self, order) }
  claim every flag in old flags { flags.has(flag) }

  var counts = Map<Choice, u16>()
  for at, (figure, sentence) in @figures {
    invariant every choice: Choice {
      counts.get(choice) == first_number_for(choice, @figures[..at], self, order)
    }

    invariant every entry in @figures[..at] {
      is_kept_or_flagged(entry, tally_of(counts), flags, self, order)
    }

    sides = @sides_of(figure, order)
    if figure is :score(score) and sides.is_empty() {
      flags.push(Flag { problem: :unclear_order(score), sentence })
    }

    for (choice, count) in sides {
      if counts.get_or_insert(choice, count) != count {
        flags.push(Flag { problem: :two_tallies, sentence })
      }
    }
  }

  has_passed = @outcome == :passed
  if not @is_unanimous() { return tally_of(counts) }
  if counts.has(:abstain) { return :none_abstaining(has_passed) }
  if has_passed { :all_in_favor } else { :all_against }
}

// A count of nobody, as in "with no abstentions", takes nothing from the word.
fn Record.is_unanimous(self) -> Bool {
  if @outcome is not some(:passed | :failed) or @is_by_consent { return false }

  winners: Choice = if @outcome == :passed { :yes } else { :no }
  @figures.any(((figure, _)) => figure == :unanimous)
    and @figures.all(((figure, _)) => match figure {
      :unanimous => true
      :counted(choice, count) => count == 0 and choice != winners
      :score(_) => false
    })
}

fn tally_of(counts: Map<Choice, u16>) -> Tally {
  :counted(Counts { yes: counts.get(:yes), no: counts.get(:no), abstain: counts.get(:abstain) })
}

fn Record.sides_of(self, figure: Figure, order: LosingOrder) -> List<(Choice, u16)> {
  match (figure, @outcome) {
    (:counted(choice, count), _) => [(choice, count)]
    (:unanimous, some(:passed)) => [(:no, 0)]
    (:unanimous, some(:failed)) => [(:yes, 0)]
    (:unanimous, _) => []
    (:score(score), _) => {
      (yes, no) = yes_and_no(score, @outcome, order) else return []
      var sides: List<(Choice, u16)> = [(:yes, yes), (:no, no)]
      if score.third is some(abstain) { sides.push((:abstain, abstain)) }
      sides
    }
  }
}

fn yes_and_no(score: Score, outcome: Outcome?, order: LosingOrder) -> (u16, u16)? {
  as_written = (score.first, score.second)
  if (try outcome) == :passed or score.first <= score.second { return as_written }
  match order {
    :unsettled => none
    :larger_is_against => (score.second, score.first)
    :first_is_in_favor => as_written
  }
}
