// Works out what follows from the minutes of one vote, by trying every way it could have gone.
// This is written from README.md, and shares nothing with the code that it checks.
import ../../counting/evidence { Choice }
import ./scribe { Person }

pub data Named { member: Int, choice: Choice, sentence: Int }

// All that the minutes say of a vote. `truth` is how each member voted, or none if they were out.
pub data Account {
  question: Text,
  people: List<Person>,
  truth: List<Choice?>,
  has_passed: Bool = false,
  tally_sentence: Int = 0,
  counts: List<(Choice, Int)> = [],
  unanimous: Choice? = none,
  names: List<Named> = [],
  // The sides whose names follow a label such as "Noes:".
  listed: List<Choice> = [],
  has_slip: Bool = false,
  // Something is said that could be read in two ways.
  is_unclear: Bool = false,
}

// A chair who presides without a vote may still be named as casting one.
fn Account.given(self, member: Int) -> List<Choice> {
  named =
    Choice.all.filter(choice => @names.any(name => (name.member, name.choice) == (member, choice)))
  if named.is_empty() and @people[member].told == :chairing { [:no_vote] } else { named }
}

fn Account.allows(self, member: Int, choice: Choice) -> Bool {
  (given, told) = (@given(member), @people[member].told)
  if given.any(other => other != choice) or (told == :outside and choice != :no_vote) {
    return false
  }

  has_size = @unanimous == choice or @counts.any(((side, _)) => side == choice)
  if has_size and @listed.has(choice) and not given.has(choice) { return false }

  side = @unanimous else return true
  choice == side or (choice is :abstain | :no_vote and (told != :inside or not given.is_empty()))
}

fn Account.possibilities(self) -> List<List<Choice>> {
  var found: List<List<Choice>> = [[]]
  for member in 0..@people.size {
    allowed = Choice.all.filter(choice => @allows(member, choice))
    found = found.flat_map(start => allowed.map(choice => start + [choice]))
  }

  found.filter(
    choices => @counts.all(((side, count)) => choices.count(one => one == side) == count)
  )
}

pub fn Account.is_contradictory(self) -> Bool { @possibilities().is_empty() }

// Returns the letters that shorthand.tests should give this vote.
pub fn Account.letters(self) -> Text {
  possibilities = @possibilities()
  List.filled_by(@people.size, member => @letter(member, possibilities)).join("")
}

fn Account.letter(self, member: Int, possibilities: [List<Choice>]) -> Text {
  given = @given(member)
  if @people[member].told == :outside {
    return if given.all(choice => choice == :no_vote) { "-" } else { "?" }
  }

  if given is [only] { return ["Y", "N", "A", "X"][Int(only)] }
  left = Choice.all.filter(choice => possibilities.any(choices => choices[member] == choice))
  if left is [only] and not @is_unclear { ["y", "n", "a", "x"][Int(only)] } else { "?" }
}
