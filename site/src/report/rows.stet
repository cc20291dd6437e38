// The export has a row for each member in each vote.
import csv
import fields
import json { Json }

import ../counting/ballots { Ballot }
import ../counting/evidence { Choice }
import ../meeting/meeting { Meeting }
import ../meeting/votes { Vote, is_chief_citation }
import ./wording { ballot_word, basis_of, meaning_text, result_text, tally_text, uncorrected_text }

pub data Row {
  vote_number: Int,
  question: Text,
  title: Text,
  outcome: Text,
  tally: Text,
  member: Text,
  party: Text,
  vote: Text,
  basis: Text,
  sentence_number: Int,
  sentence: Text,
  also_cites: List<Int>,
  flags: List<Text>,
  uncorrected: Text,
  corrections: List<Text>,
}

pub Row is Json
pub Row is fields.Fields

// The export's words are spelled out again here, so that the claims don't rest on wording.stet.
spec fn is_word_for(word: Str, choice: Choice) -> Bool {
  match choice {
    :yes => word == "yes"
    :no => word == "no"
    :abstain => word == "abstained"
    :no_vote => word == "did not vote"
  }
}

spec fn shows_ballot(row: Row, ballot: Ballot) -> Bool {
  match ballot {
    :recorded(choice) => is_word_for(row.vote, choice) and row.basis == "recorded"
    :deduced(choice) => is_word_for(row.vote, choice) and row.basis == "deduced"
    :absent => row.vote == "absent" and row.basis == "recorded"
    :unknown => row.vote == "unknown" and row.basis == "unknown"
  }
}

spec fn is_row_of(row: Row, meeting: Meeting, vote: Vote, member: Int) -> Bool {
  row.vote_number == vote.number
    and row.member == meeting.members[member].name
    and row.party == meeting.members[member].party
    and shows_ballot(row, vote.reckoning.ballots[member])
    and is_chief_citation(row.sentence_number, vote, member)
    and row.sentence == meeting.readings[row.sentence_number - 1].sentence.text
    and row.flags.size == vote.flags.size
    and row.uncorrected.is_empty() == (meeting.uncorrected(vote, member) is none)
}

pub fn rows_of(meeting: Meeting) -> List<Row> {
  claim result.size == meeting.votes.size * meeting.members.size
  claim every at, vote in meeting.votes {
    every member in 0..meeting.members.size {
      is_row_of(result[at * meeting.members.size + member], meeting, vote, member)
    }
  }

  meeting.votes.flat_map(
    vote => List.filled_by(meeting.members.size, member => row_of(meeting, vote, member))
  )
}

fn row_of(meeting: Meeting, vote: Vote, member: Int) -> Row {
  claim is_row_of(result, meeting, vote, member)

  citations = vote.citations(member)
  Row {
    vote_number: vote.number,
    question: meeting.agenda.full_name(vote.record.question),
    title: meeting.agenda.questions[vote.record.question].proposal.title,
    outcome: result_text(vote).lower_ascii(),
    tally: tally_text(vote),
    member: meeting.members[member].name,
    party: meeting.members[member].party,
    vote: ballot_word(vote.ballot(member)).lower_ascii(),
    basis: basis_of(vote.ballot(member)).name,
    sentence_number: citations[0],
    sentence: meeting.sentence_text(citations[0]),
    also_cites: citations[1..],
    flags: vote.flags.map(flag => "{flag.problem.severity.label}: {flag.message(meeting.members)}"),
    uncorrected: meeting.uncorrected(vote, member).map(uncorrected_text) else "",
    corrections: meeting.corrections_behind(vote, member).filter_map(
      number => some("{number}: {meaning_text(try meeting.readings[number - 1].correction)}")
    ),
  }
}

const header: List<Text> = [
  "vote_number", "question", "title", "outcome", "tally", "member", "party", "vote", "basis",
  "sentence_number", "sentence", "also_cites", "flags", "uncorrected", "corrections",
]

pub fn to_csv(rows: [Row]) -> Text {
  var writer = csv.Writer.for_people(',')
  writer.write_row(header)
  for row in rows {
    writer.write_row([
      "{row.vote_number}",
      row.question,
      row.title,
      row.outcome,
      row.tally,
      row.member,
      row.party,
      row.vote,
      row.basis,
      "{row.sentence_number}",
      row.sentence,
      row.also_cites.map(number => "{number}").join("; "),
      row.flags.join(" "),
      row.uncorrected,
      row.corrections.join("; "),
    ])
  }

  // Without this mark, Excel garbles Chinese names.
  "\u{feff}{writer.take_text()}"
}

pub fn to_json(rows: List<Row>) -> Text { json.encode(rows) }
