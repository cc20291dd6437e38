// Invents meetings whose true votes are known, writes their minutes, and reads them back. It also
// tries jumbles of words, which only have to be read without a panic.
import ../../counting/evidence { Choice }
import ../../report/rows { rows_of }
import ../../testing/small_council { small_roster }
import ../../text/cues { Cue, usual_phrases }
import ../../text/phrases { Phrasebook }
import ../../text/roster { parse_roster }
import ../meeting { Meeting, reconstruct }

type MemberId = Int where 0 <= it < 5
type Style = Int where 0 <= it < 3
type Event = door(MemberId, Style) | vote(intentions: [Choice; 5], named_side: Choice, style: Style)

const members = parse_roster(small_roster).members

fn write_door(name: Str, is_leaving: Bool, style: Style) -> Text {
  match style {
    0 => "Councilor {name} {if is_leaving { "left the chamber" } else { "arrived" }}."
    1 => "At 10:20 a.m., {name} {if is_leaving { "left" } else { "returned" }}."
    else => "Ms. {name} apologized and {if is_leaving { "walked out" } else { "took her seat" }}."
  }
}

fn write_vote(truth: [Choice?], named_side: Choice, style: Style) -> Text {
  (yes, no) = (truth.count(choice => choice == :yes), truth.count(choice => choice == :no))
  abstain = truth.count(choice => choice == :abstain)
  outcome = if yes > no { "passed" } else { "failed" }
  names = [0, 1, 2, 3, 4]
    .filter(member => truth[member] == named_side)
    .map(member => members[member].name)
    .join(" and ")
  if names.is_empty() { return "The motion {outcome} {yes}-{no}." }
  match style {
    0 => "The motion {outcome} {yes} to {no}, with Councilors {names} {named_side.phrase}."
    1 => "It {outcome} with {yes} in favor, {no} against and {abstain} abstentions.\n{named_side.label}: {names}."
    else => "The vote was {yes}-{no}-{abstain}; {named_side.phrase}: {names}. The motion {outcome}."
  }
}

test "whatever is reconstructed is what really happened" (events: List<Event>) {
  var minutes = "All members were present.", is_inside = [true; 5], truths = List<List<Choice?>>()
  for event in events {
    match event {
      :door(member, style) => {
        minutes.add("\n{write_door(members[member].name, is_inside[member], style)}")
        is_inside[member] = not is_inside[member]
      }
      :vote(intentions, named_side, style) => {
        truth = List.filled_by(5, member => if is_inside[member] {
          some(intentions[member])
        } else {
          none
        })

        minutes.add("\nMotion {truths.size + 1}: Fares\n{write_vote(truth, named_side, style)}")
        truths.push(truth)
      }
    }
  }

  meeting = reconstruct(minutes, members)
  expect meeting.flags == [] and meeting.votes.size == truths.size
  sides = events.filter_map(event => if event is :vote(_, side, _) { side } else { none })
  for at, vote in meeting.votes {
    for member, choice in truths[at] {
      ballot = vote.ballot(member)
      expect (ballot == :absent) == (choice is none)
      expect (ballot is :recorded(_)) == (choice == sides[at])
      expect ballot == :unknown or ballot.choice() == choice
    }
  }
}

const odd_words: List<Text> = [
  "Wu", "Chen", "Lin Mei-hua", "Hsieh", "Councilor", "all", "no", "No.", "and", "the", "with", "by",
  "to", "that", "except", "were", "she", "'s", ",", ";", ":", "(", ")", ".", "\n", "-", "2",
  "nine to two", "Motion", "amendment", "moved", "passed", "but", "other than", "not", "everyone",
  "who", "committee", "council", "in", "of", "on", "which", "where", "voted", "it", "followed by",
  "as did", "the opposition", "left", "dissenting", "Noes:\n", "\n1.", "林", "：", "said",
  "n't", "last year", "both", "items", "until", "at", "without", "them", "\nMotion 2\n",
  "10:00", "11am", "p.m.", "noon", "the agenda", "minutes", "Speaker", "noted", "spoke", "exited",
  "for this vote", "all other members were present", "boycotted", "absence", "blank ballot", "an",
  "would", "recuse", "vote", "take part", "for", "answered", "replied", "put", "called", "order",
  "raised", "seconded", "Co-signers:\n", "inquired whether", "him", "Mayor", "I", "“",
]

fn expect_real_citations(meeting: Meeting) {
  cited = meeting.flags.map(flag => flag.sentence)
    + rows_of(meeting).flat_map(row => row.also_cites + [row.sentence_number])
  for sentence in cited { expect 1 <= sentence <= meeting.readings.size }
}

test "jumbled minutes never stop the reader" (picks: List<(Bool, u8)>) {
  phrases = Cue.all.flat_map(usual_phrases)
  words = picks.map(((is_phrase, pick)) => if is_phrase {
    phrases[Int(pick) % phrases.size]
  } else {
    odd_words[Int(pick) % odd_words.size]
  })

  expect_real_citations(reconstruct(words.join(" "), members))
}

// The rules of word order look around each word, and a volunteer can give any word a meaning.
test "a jumble of joining words never stops the reader" (picks: List<u8>, taught: Cue?) {
  words = picks.map(pick => odd_words[Int(pick) % odd_words.size])
  var phrasebook = Phrasebook()
  if (taught, words.last()) is (some(cue), some(word)) { phrasebook.teach(cue, word) }

  expect_real_citations(reconstruct(words.join(" "), members, phrasebook))
}

test "a comma that's taught as a title doesn't stop the reader" {
  var phrasebook = Phrasebook()
  phrasebook.teach(:official, ",")
  expect reconstruct("but ,", members, phrasebook).votes.is_empty()
}
