// The export has a row for each member in each vote.
import csv
import fields
import json { Json }

import ../meeting/meeting { Meeting }
import ../meeting/votes { Vote }
import ./wording { ballot_word, basis_of, result_text, tally_text }

pub data Row {
  vote_number: Int,
  question: Text,
  title: Text,
  outcome: Text,
  tally: Text,
  member: Text,
  party: Text,
  vote: Text,
  basis: Text,
  sentence_number: Int,
  sentence: Text,
  also_cites: List<Int>,
  flags: List<Text>,
}

pub Row is Json
pub Row is fields.Fields

pub fn rows_of(meeting: Meeting) -> List<Row> {
  meeting.votes.flat_map(
    vote => List.filled_by(meeting.members.size, member => row_of(meeting, vote, member))
  )
}

fn row_of(meeting: Meeting, vote: Vote, member: Int) -> Row {
  citations = vote.citations(member)
  Row {
    vote_number: vote.number,
    question: meeting.agenda.full_name(vote.record.question),
    title: meeting.agenda.questions[vote.record.question].proposal.title,
    outcome: result_text(vote).lower_ascii(),
    tally: tally_text(vote),
    member: meeting.members[member].name,
    party: meeting.members[member].party,
    vote: ballot_word(vote.ballot(member)).lower_ascii(),
    basis: basis_of(vote.ballot(member)).name,
    sentence_number: citations[0],
    sentence: meeting.sentence_text(citations[0]),
    also_cites: citations[1..],
    flags: vote.flags.map(
      flag => "{flag.problem.severity.label}: {flag.problem.message(meeting.members)}"
    ),
  }
}

const header: List<Text> = [
  "vote_number", "question", "title", "outcome", "tally", "member", "party", "vote", "basis",
  "sentence_number", "sentence", "also_cites", "flags",
]

pub fn to_csv(rows: [Row]) -> Text {
  var writer = csv.Writer.for_people(',')
  writer.write_row(header)
  for row in rows {
    writer.write_row([
      "{row.vote_number}",
      row.question,
      row.title,
      row.outcome,
      row.tally,
      row.member,
      row.party,
      row.vote,
      row.basis,
      "{row.sentence_number}",
      row.sentence,
      row.also_cites.map(number => "{number}").join("; "),
      row.flags.join(" "),
    ])
  }

  // Without this mark, Excel garbles Chinese names.
  "\u{feff}{writer.take_text()}"
}

pub fn to_json(rows: List<Row>) -> Text { json.encode(rows) }
