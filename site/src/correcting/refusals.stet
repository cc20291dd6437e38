// Decides whether plain words may be read in place of a sentence.
import ../counting/evidence { Choice }
import ../meeting/record { LosingOrder, Record }
import ../reading/reading { Reading }
import ../reading/statements { Outcome }
import ../text/sentences { Sentence }
import ../text/tokens { tokenize }
import ./tallies {
  count_said_unanimous, count_unanimous, numbers_for, records_in, tally_numbers, written_numbers,
}

pub type Refusal = blank | several_sentences | changed_tally | new_number(u16) | made_unanimous

pub fn Refusal.reason(self) -> Text {
  match self {
    :blank => "The words are blank. Type a sentence, or mark this one as meaning nothing."
    :several_sentences => "The words are more than one sentence."
    :changed_tally => "The words change or drop a tally that was read in the original."
    :new_number(number) => "The words give a tally with {number}, a number that the original lacks."
    :made_unanimous => "The words make a vote unanimous, and the original doesn’t."
  }
}

// Returns the text of the one sentence that the words were split into.
pub fn only_sentence(sentences: [Sentence]) -> Text {
  if sentences.all(sentence => tokenize(sentence.text).is_empty()) { fail Refusal.blank }
  [only] = sentences else fail Refusal.several_sentences
  only.text
}

// What the other sentences say of the vote that a sentence is a part of.
pub data Surroundings { result: Outcome? = none, records: List<Record> = [] }

pub fn check_tallies(original: Reading, plain: Reading, around: Surroundings, order: LosingOrder) {
  (before, after) = (records_in(original, around.result), records_in(plain, around.result))

  // A score that had no result had no sides either.
  may_turn = order == :larger_is_against and before.any(record => record.outcome is not none)
  if not Choice.all.all(choice => keeps_side(choice, before, after, around.records, may_turn))
      or count_unanimous(after) < count_unanimous(before) {
    fail Refusal.changed_tally
  }

  written = written_numbers(original)
  for number in tally_numbers(plain) {
    if not written.has(number) { fail Refusal.new_number(number) }
  }

  if count_unanimous(after) > count_said_unanimous(original) { fail Refusal.made_unanimous }

  // A tally may gain a side, but "4-1" has no second 1 for "4-1-1".
  is_reused = tally_numbers(plain).any(
    number => count_uses(number, after, may_turn)
      > max(count_uses(number, before, may_turn), written.count(other => other == number))
  )
  if is_reused and before.size == after.size and not tally_numbers(original).is_empty() {
    fail Refusal.changed_tally
  }
}

fn count_uses(number: u16, records: [Record], may_turn: Bool) -> Int {
  Choice.all.sum(choice => numbers_for(choice, records, may_turn).count(other => other == number))
}

fn keeps_side(
  choice: Choice,
  before: [Record],
  after: [Record],
  others: [Record],
  may_turn: Bool,
) -> Bool {
  (had, has) = (numbers_for(choice, before, may_turn), numbers_for(choice, after, may_turn))
  if had.is_empty() { return true }

  // After "It passed 3-1", "One member voted against" may become "Wu voted against".
  if has.is_empty() and had is [count] {
    named = after.flat_map(record => record.namings).filter(naming => naming.choice == choice)
    return Set.of(named.map(naming => naming.member)).size == count
      and numbers_for(choice, others, may_turn).has(count)
  }

  // Only a further vote in the sentence may bring a further number.
  var kept = 0
  for number in has {
    if had.get(kept) == number { kept += 1 }
  }

  kept == had.size and has.size <= max(had.size, after.size)
}
