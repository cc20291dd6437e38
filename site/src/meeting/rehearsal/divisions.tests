// Takes a vote in an invented meeting, and writes it up.
import ../../counting/evidence { Choice }
import ../../testing/wordings { pick, those }
import ./accounts { Account, Named }
import ./scribe { MemberId, Scribe }

pub type Wording = score | spelled | three_way | counts | tally_first | unanimous

// How the members on one side are named.
pub type Telling = unnamed | attached | apart | listed

// A clerk's or a translator's mistake, which may or may not show.
pub type Slip =
  | one_too_many(Choice)
  | one_too_few(Choice)
  | extra_name(Choice, MemberId)
  | lost_name(Choice)

// There's a telling for each choice. The clerk may call the losing side the dissenters.
pub data Division {
  intentions: [Choice; 5],
  wording: Wording,
  tellings: [Telling; 4],
  verb: u8,
  says_dissent: Bool,
  slip: Slip?,
}

// A side's words in each telling.
data Words { attached: Text, apart: Text, label: Text }

const dissent = Words { attached: "dissenting", apart: "dissented", label: "Those dissenting:" }

table words_for(choice: Choice) -> Words {
  :yes     => Words { attached: "in favor", apart: "voted in favor", label: "Ayes:" }
  :no      => Words { attached: "opposed", apart: "voted against", label: "Noes:" }
  :abstain => Words { attached: "abstaining", apart: "abstained", label: "Abstaining:" }
  :no_vote => Words { attached: "not voting", apart: "did not vote", label: "Not voting:" }
}

fn Division.truth(self, scribe: Scribe) -> List<Choice?> {
  List.filled_by(5, member => {
    (person, intention) = (scribe.people[member], @intentions[member])
    if not person.is_inside { return none }
    if person.told == :chairing { return some(Choice.no_vote) }
    some(
      if @wording == :unanimous and intention is :yes | :no { @common_side() } else { intention }
    )
  })
}

fn Division.common_side(self) -> Choice {
  if @intentions[0] == :no { :no } else { :yes }
}

// Minutes that call a vote unanimous have to name whoever stood aside.
fn Division.telling(self, side: Choice) -> Telling {
  drawn = @tellings[Int(side)]
  is_needed = @wording == :unanimous and side is :abstain | :no_vote
  if is_needed and drawn == :unnamed { :attached } else { drawn }
}

// Returns the members and the number that the clerk has for one side.
fn Division.noted(self, truth: [Choice?], side: Choice) -> (List<Int>, Int) {
  members = those(truth.map(choice => choice == side))
  match @slip {
    some(:one_too_many(spoiled)) if spoiled == side => (members, members.size + 1)
    some(:one_too_few(spoiled)) if spoiled == side => (members, max(members.size - 1, 0))
    some(:extra_name(spoiled, extra)) if spoiled == side and not members.has(extra) =>
      (members + [Int(extra)], members.size)
    some(:lost_name(spoiled)) if spoiled == side and not members.is_empty() =>
      (members[1..], members.size)
    else => (members, members.size)
  }
}

// `subject` is how a sentence refers to the question, as in "The motion".
pub fn Division.write(self, edit scribe: Scribe, question: Str, subject: Str) -> Account {
  var account = Account { question, people: scribe.people, truth: @truth(scribe) }
  account.has_slip = @slip is not none
  account.is_unclear = scribe.people.any(person => person.told == :in_doubt)
  noted = Choice.all.map(side => @noted(account.truth, side))
  sides = noted.map(((members, _)) => members)
  (yes, no, abstain) = (noted[0].1, noted[1].1, noted[2].1)

  has_passed = if @wording == :unanimous { @common_side() == :yes } else { yes > no }
  verbs: List<Text> = if has_passed {
    ["passed", "carried", "was adopted", "was approved"]
  } else {
    ["failed", "was defeated", "was rejected", "did not pass"]
  }

  // "Did not pass unanimously" doesn't say that everyone was against.
  fitting = verbs.filter(verb => @wording != :unanimous or verb != "did not pass")
  result = "{subject} {pick(fitting, @verb)}"
  numbers = ["zero", "one", "two", "three", "four", "five", "six"]
  var sentence = match @wording {
    :score => "{result} {yes}-{no}"
    :spelled => "{result} by a vote of {numbers[yes]} to {numbers[no]}"
    :three_way => "{result} {yes}-{no}-{abstain}"
    :counts => "{result} with {yes} in favor, {no} against and {abstain} abstentions"
    :tally_first => "The vote was {yes} to {no}"
    :unanimous => "{result} unanimously"
  }

  match @wording {
    :unanimous => account.unanimous = @common_side()
    :three_way | :counts => account.counts = [(:yes, yes), (:no, no), (:abstain, abstain)]
    else => account.counts = [(:yes, yes), (:no, no)]
  }

  losers: Choice = if has_passed { :no } else { :yes }
  words =
    Choice.all.map(side => if @says_dissent and side == losers { dissent } else { words_for(side) })
  attached = Choice.all
    .filter(side => @telling(side) == :attached and not sides[Int(side)].is_empty())
    .map(side => "{scribe.names(sides[Int(side)])} {words[Int(side)].attached}")
  if not attached.is_empty() { sentence.add(", with {attached.join(" and ")}") }
  if @wording == :tally_first { scribe.say("{subject} was put to the council.") }
  scribe.say("{sentence}.")
  (account.has_passed, account.tally_sentence) = (has_passed, scribe.sentences)

  for side in Choice.all {
    members = sides[Int(side)]
    if members.is_empty() or @telling(side) == :unnamed { continue }
    if @telling(side) == :apart {
      scribe.say("{scribe.names(members)} {words[Int(side)].apart}.")
    }

    if @telling(side) == :listed { scribe.put_list(words[Int(side)].label, members) }
    if words[Int(side)] == dissent and not has_passed {
      account.is_unclear = true
    } else {
      cited = if @telling(side) == :attached { account.tally_sentence } else { scribe.sentences }
      account.names += members.map(member => Named { member, choice: side, sentence: cited })
      if @telling(side) == :listed { account.listed.push(side) }
    }
  }

  if @wording == :tally_first { scribe.say("{result}.") }
  account
}
