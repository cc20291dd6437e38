import ../meeting/meeting { reconstruct }
import ../testing/desk { reworded, silenced, with_meanings }
import ../testing/five { five, meeting_on_fares }
import ../testing/shorthand { marked }
import ../text/corrections { Meaning }

fn refusal_of(original: Str, words: Str) -> Refusal? {
  reworded(original, 3, words).refusals.get(3)
}

const colon = "The motion passed 3:2, with Councilors Tsai and Wu opposed."
const too_many = "The motion passed 4-1, with Councilors Tsai and Wu opposed."

test "a tally that wasn't read may be written plainly, with its own numbers" {
  (words, refusal) = each(
    ("The motion passed 3-2, with Tsai and Wu opposed.", none),
    ("The motion passed three to two.", none),
    (" ", some(Refusal.blank)),
    ("The motion passed 4-1.", some(:new_number(4))),
    ("The motion passed with three in favor and one against.", some(:new_number(1))),
    ("The motion passed 3-2 with no abstentions.", some(:new_number(0))),
    ("The motion failed 2-3, with four dissenting.", some(:new_number(4))),
    ("The motion passed unanimously.", some(:made_unanimous)),
    ("The motion passed 3-2. Tsai and Wu voted against.", some(:several_sentences)),
  )
  expect refusal_of(colon, words) == refusal
}

test "a tally that was read can't be changed or dropped" {
  words = each(
    "The motion passed 3-2, with Tsai and Wu opposed.",
    "The motion failed 1-4.",
    "The motion passed, with Tsai and Wu opposed.",
    "The motion passed, with Lin, Chen, Huang and Tsai in favor and Wu opposed.",
    "The motion passed with four in favor, and Wu opposed.",
    "The motion passed 4-1-1.",
    "With one in favor, the motion passed 4-1.",
    "One voted in favor; the motion passed 4-1.",
    "The committee approved it 4-1.",
    "Wu said the motion passed 4-1.",
    "Last year the motion passed 4-1.",
    "Wu left.",
  )
  expect (words, refusal_of(too_many, words)) == (words, some(:changed_tally))
}

test refusal_of {
  too_many, "The motion passed 4-1, with Wu opposed."                       => none
  too_many, "It passed with four in favor and one against."                 => none
  too_many, "The Speaker said the motion passed 4-1."                       => none
  "It passed 4-1; one member voted against.", "It passed 4-1, with Wu opposed." => none
  "It passed 3-1, one sitting it out.", "It passed 3-1-1."                  => none
  "It failed 1-4, with one dissenting.", "It failed 1-4, with Wu in favor." => none
  "It was tied at two each.", "It failed 2-2."                              => none
  "It won, twenty-one strong.", "It passed with 21 in favor."               => none
  "It won, twenty-one strong.", "It passed 20-1."                           => :new_number(20)
  "It won, 13:2.", "It passed 3-2."                                         => :new_number(3)
  "Wu said it passed 4-1 and exited.", "Wu left."                           => none
  "It passed 3-0 with no abstentions.", "It passed 3-0."                    => :changed_tally
  "It passed 4-1, with two against.", "It passed 4-1."                      => :changed_tally
  "The amendment passed 5-0 and the motion passed 5-0.", "The motion passed 5-0." => :changed_tally
  "The amendment fell, 2:3, and it passed 4-1.", "The amendment failed 2-3 and it passed 4-1." => none
}

test "a vote is unanimous only if the original says so outright" {
  (original, refusal) = each(
    ("The motion won the day unanimously.", none),
    ("The council voted unanimously to endorse it.", none),
    ("The plan won the unanimous backing of the council.", none),
    ("The motion passed almost unanimously.", some(Refusal.made_unanimous)),
    ("The motion did not pass unanimously.", some(:made_unanimous)),
    ("The motion fell short of the unanimous vote required.", some(:made_unanimous)),
    ("The motion passed by unanimous consent.", some(:made_unanimous)),
    ("The motion passed without objection.", some(:made_unanimous)),
  )
  expect (original, refusal_of(original, "The motion passed unanimously.")) == (original, refusal)
}

test "“unanimously” is a tally, which keeps its side" {
  words = each(
    "The motion passed.",
    "The motion failed unanimously.",
    "The motion passed with none opposed.",
    "The motion passed unanimously by voice vote.",
  )
  expect refusal_of("The motion passed unanimously.", words) == :changed_tally
  expect refusal_of("It passed unanimously, despite Wu.", "It passed unanimously.") is none
}

test "a count that only repeats the tally may give way to just as many names" {
  (result, count, words, refusal) = each(
    ("It passed 3-1.", "One member voted against.", "Wu voted against.", none),
    ("It passed 3-1.", "One member dissented.", "Noes: Wu", none),
    ("It failed 1-4.", "One member dissented.", "Wu voted in favor.", none),
    ("It passed.", "One member voted against.", "Noes (1): Wu", none),
    ("It passed.", "One member voted against.", "Wu voted against.", some(Refusal.changed_tally)),
    (
      "It passed 3-1.",
      "One member voted against.",
      "Tsai and Wu voted against.",
      some(:changed_tally),
    ),
    ("It passed 3-1.", "One member voted against.", "Wu abstained.", some(:changed_tally)),
    ("It passed 3-1.", "Two members voted against.", "Wu voted against.", some(:changed_tally)),
    (
      "It passed 3-1.",
      "Motion 2 passed with one against.",
      "Motion 2 passed with Wu against.",
      some(:changed_tally),
    ),
  )
  expect (result, count, words, reworded("{result} {count}", 4, words).refusals.get(4))
    == (result, count, words, refusal)
}

test "a count may give way to names if the tally that it repeats is a corrected one" {
  meeting = with_meanings(meeting_on_fares("The motion passed 4:1. One member voted against."), [
    (3, :words("The motion passed 4-1.")),
    (4, :words("Wu voted against.")),
  ])
  expect marked(meeting).0 == "yyyyN"
}

test "a new result can't turn a score round" {
  uncorrected = reconstruct("It passed 4-1. The vote was 4-1, and Motion 2 fell through.", five)
  words = Meaning.words("It failed 4-1.")
  expect with_meanings(uncorrected, [(1, words)], :larger_is_against).refusals.has(1)
  expect not with_meanings(uncorrected, [(1, words)], :first_is_in_favor).refusals.has(1)

  open = reconstruct("The vote was 4-1, and it fell through.", five)
  expect with_meanings(open, [(1, words)], :larger_is_against).refusals.is_empty()
}

test "a tally can't be changed by first changing who has the chair" {
  (opening, meaning) = each(
    ("Lin took the chair.", Meaning.nothing),
    ("Lin took the gavel.", :words("Lin took the chair.")),
  )
  meeting = with_meanings(meeting_on_fares("{opening} Lin said the motion passed 4-1."), [
    (3, meaning),
    (4, :words("The motion failed 1-4.")),
  ])
  expect meeting.refusals.get(4) == :changed_tally
}

test "any sentence may mean nothing" {
  meeting = silenced(each(too_many, "The motion passed unanimously."), 3)
  expect meeting.refusals.is_empty() and meeting.votes.is_empty()
}
