// Reads the minutes again with the volunteer's corrections, and compares the votes with those that
// there were without them.
import ../meeting/clerk { Clerk }
import ../meeting/flags { Flag }
import ../meeting/meeting { Meeting, conclude, keeps_the_rules }
import ../meeting/record { LosingOrder }
import ../meeting/settling { gather_flags }
import ../meeting/teller { Teller }
import ../meeting/votes { Vote, differs_only_by_notes, keeps_contradictions }
import ../reading/lexicon { Lexicon }
import ../reading/reading { Reading, sentences_in }
import ../text/corrections { Correction, Meaning, meanings_by_number }
import ../text/phrases { Phrasebook }
import ../text/sentences { Sentence }
import ./comparison { Counterpart, overlaps, pair_votes }
import ./refusals { Refusal, Surroundings, check_tallies, only_sentence }

// Each vote's counterpart is an uncorrected vote that it overlaps, and whose contradictions it
// still shows. It has none only if each that it overlaps is another's.
spec fn is_compared(meeting: Meeting, uncorrected: Meeting) -> Bool {
  counterparts = meeting.counterparts else return false
  counterparts.size == meeting.votes.size and every at, vote in meeting.votes {
    if counterparts[at].vote is some(other) {
      uncorrected.votes.has(other) and overlaps(vote, other) and keeps_contradictions(vote, other)
    } else {
      every other in uncorrected.votes {
        if overlaps(vote, other) {
          any taken in counterparts { taken.vote == other }
        }
      }
    }
  }
}

// Goes through the same sentences again, and reads each correction in place of its own.
pub fn reread(
  uncorrected: Meeting,
  corrections: [Correction],
  phrasebook: Phrasebook,
  order: LosingOrder,
) -> Meeting {
  claim result.members == uncorrected.members and keeps_the_rules(result, order)
  claim is_compared(result, uncorrected)

  // No sentence changes its words or its number.
  claim result.readings.size == uncorrected.readings.size
  claim every at, reading in result.readings {
    reading.sentence == uncorrected.readings[at].sentence
  }

  // A correction is only ever read in place of the sentence that it was written for.
  claim every at, reading in result.readings {
    if reading.correction is not none and uncorrected.readings[at].correction is none {
      any correction in corrections { correction.anchor.is_on(uncorrected.sentences(), at) }
    }
  }

  meanings = meanings_by_number(corrections, uncorrected.sentences())
  lexicon = Lexicon(uncorrected.members, phrasebook)
  var refusals = Map<Int, Refusal>()
  var clerk = Clerk(uncorrected.members.size), readings = List<Reading>()
  for at, earlier in uncorrected.readings {
    invariant readings.size == at and every done, reading in readings {
      reading.sentence == uncorrected.readings[done].sentence
        and (reading.correction is none
          or uncorrected.readings[done].correction is not none
          or meanings.has(done + 1))
    }

    // Only an announcement is read by what came before it.
    original = if earlier.announcement is none {
      earlier
    } else {
      clerk.read(
        earlier.sentence,
        lexicon,
        next: uncorrected.readings.get(at + 1)?.sentence.text else "",
      )
    }

    var corrected: Reading? = none
    if meanings.get(at + 1) is some(meaning) {
      around = surroundings(clerk.teller, earlier, uncorrected.votes)
      corrected = some(
        read_instead(clerk, earlier, original, meaning, around, lexicon, order)
      ) catch refusal {
        refusals[at + 1] = refusal
        none
      }
    }

    reading = corrected else original
    clerk.take_down(reading)
    readings.push(reading)
  }

  var meeting = conclude(clerk, uncorrected.members, readings, order)
  meeting.refusals = refusals
  compare_with(edit meeting, uncorrected)
  meeting
}

// `earlier` is the sentence as it's read with no corrections, and `original` is as it's read after
// the others, which may change who has the chair. The tallies of both have to be kept.
fn read_instead(
  clerk: Clerk,
  earlier: Reading,
  original: Reading,
  meaning: Meaning,
  around: Surroundings,
  lexicon: Lexicon,
  order: LosingOrder,
) -> Reading {
  claim if succeeds { result.sentence == earlier.sentence }

  sentence = earlier.sentence
  text: Text = match meaning {
    :nothing => ""
    :words(words) => only_sentence(sentences_in(words, lexicon))
  }

  var reading = clerk.read(Sentence { ..sentence, text }, lexicon)
  if meaning != :nothing {
    check_tallies(earlier, reading, around, order)
    check_tallies(original, reading, around, order)
  }

  reading.sentence = sentence
  reading.correction = if meaning == :nothing { Meaning.nothing } else { :words(text) }

  // A question that's only known from its result has this as its title, which is a quotation too.
  for edit passage in reading.passages { passage.wording = sentence.text.trim_suffix(".") }
  reading
}

// The rest of a sentence's vote is as the `uncorrected` votes have it, and as it's been read so
// far.
fn surroundings(teller: Teller, original: Reading, uncorrected: [Vote]) -> Surroundings {
  number = original.sentence.number
  var records =
    uncorrected.filter(vote => vote.record.sentences.has(number)).map(vote => vote.record)
  result = records.last()?.outcome
  if not original.statements().any(statement => statement is :vote(:outcome(_)))
      and teller.described_in(number - 1) is some(question)
      and teller.records.get(question) is some(record) {
    records.push(record)
  }

  for edit record in records { record.figures.retain(((_, sentence)) => sentence != number) }
  Surroundings { result, records }
}

// Keeps in sight whatever the corrections took away.
fn compare_with(edit meeting: Meeting, uncorrected: Meeting) {
  claim meeting.readings == old meeting.readings and meeting.members == old meeting.members
  claim is_compared(meeting, uncorrected)
  claim meeting.stamps == old meeting.stamps and meeting.votes.size == old meeting.votes.size
  claim every at, vote in meeting.votes { differs_only_by_notes(vote, old meeting.votes[at]) }
  claim every vote in meeting.votes {
    every flag in vote.flags { meeting.flags.has(flag) }
  }

  partners = pair_votes(meeting, uncorrected)
  note_all_lifted(edit meeting.votes, partners, uncorrected.votes)

  var removed = List<Flag>()
  for at, vote in uncorrected.votes {
    if partners.has(at) { continue }
    removed.push(Flag {
      problem: :removed_vote,
      sentence: vote.record.decided_in else vote.sentence,
    })
  }

  meeting.flags = gather_flags(meeting.flags, meeting.votes, removed)
  meeting.counterparts =
    partners.map(partner => Counterpart { vote: partner.map(at => uncorrected.votes[at]) })
}

fn note_all_lifted(edit votes: List<Vote>, partners: [Int?], uncorrected: [Vote]) {
  proved require partners.size == votes.size and every partner in partners {
    if partner is some(place) { 0 <= place < uncorrected.size }
  }

  claim votes.size == old votes.size
  claim every at, vote in votes {
    differs_only_by_notes(vote, old votes[at])
      and if partners[at] is some(partner) { keeps_contradictions(vote, uncorrected[partner]) }
  }

  for at, edit vote in votes {
    if partners[at] is some(partner) { vote.note_lifted(uncorrected[partner]) }
  }
}
