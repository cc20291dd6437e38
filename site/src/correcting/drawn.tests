// Draws minutes and corrections from a few lines. A correction has to read as a rewrite would, keep
// each quotation and tally, and mark just the ballots that it changes.
import ../meeting/meeting { Meeting, reconstruct }
import ../report/highlights { runs_of }
import ../report/rows { rows_of }
import ../testing/desk { with_meanings }
import ../testing/five { five }
import ../testing/shorthand { answers, marked }
import ../testing/wordings { pick }
import ../text/corrections { Meaning }

const lines: List<Text> = [
  "Wu left.",
  "Wu returned.",
  "Wu exited.",
  "Tsai applauded.",
  "Lin took the chair.",
  "Lin presided without a vote.",
  "Motion 2: Parks.",
  "Chen moved an amendment.",
  "The motion passed.",
  "The motion passed unanimously.",
  "The motion failed unanimously.",
  "The motion passed 4-1.",
  "The motion passed 4:1.",
  "The motion failed 1-4.",
  "The motion won the day, 4:1.",
  "The motion passed 4-1, with Wu opposed.",
  "The motion passed 4-1, with Tsai and Wu opposed.",
  "Lin said the motion passed 4-1.",
  "The vote was 4-1.",
  "One member voted against.",
  "Wu voted against.",
  "Tsai abstained.",
  "The amendment failed 1-4 and the motion passed 4-1.",
  "The committee approved it 4-1.",
  "Three members were present.",
  "The meeting was adjourned.",
]

type Edit = kept | silenced | reworded(u8)
type Script = List<(u8, Edit)> where it.size <= 10

const roll = "All members were present."

fn uncorrected_by(script: Script) -> Meeting {
  reconstruct(([roll] + script.map(((line, _)) => pick(lines, line))).join("\n"), five)
}

fn corrected_by(script: Script) -> Meeting {
  var entries = List<(Int, Meaning)>()
  for at, (_, change) in script {
    if change == :silenced { entries.push((at + 2, :nothing)) }
    if change is :reworded(line) { entries.push((at + 2, :words(pick(lines, line)))) }
  }

  with_meanings(uncorrected_by(script), entries)
}

test "corrected minutes give what they would if they were rewritten" (script: Script) {
  meeting = corrected_by(script)
  var rewritten: Text = roll
  for at, (line, change) in script {
    text = match change {
      :silenced => "It was raining."
      :reworded(other) if not meeting.refusals.has(at + 2) => pick(lines, other)
      else => pick(lines, line)
    }

    rewritten.add("\n{text}")
  }

  model = reconstruct(rewritten, five)
  (ballots, flags) = answers(meeting)
  own_flags = flags.filter(((problem, _)) => problem is not :lifted(_) | :removed_vote)
  expect (rewritten, ballots, own_flags) == (rewritten, answers(model).0, answers(model).1)
  expect marked(meeting).2 == marked(model).2 and meeting.movements == model.movements
}

test "a row quotes the minutes, and is marked just where it differs" (script: Script) {
  (before, after) = (uncorrected_by(script), corrected_by(script))
  (old_rows, rows) = (rows_of(before), rows_of(after))
  for row in rows {
    expect row.sentence == before.sentence_text(row.sentence_number)
  }

  // Each vote of the uncorrected minutes is either matched once, or noted as removed.
  matched = rows.count(row => row.uncorrected != "no such vote") / five.size
  removed = after.flags.count(flag => flag.problem == :removed_vote)
  expect matched + removed <= before.votes.size
  expect (removed == 0) == (matched == before.votes.size)

  for at, vote in after.votes {
    same = before.votes.filter(other => other.record.decided_in == vote.record.decided_in)
    twins = after.votes.count(other => other.record.decided_in == vote.record.decided_in)
    if vote.record.decided_in is none or same.size != 1 or twins != 1 { continue }

    for member in 0..five.size {
      row = rows[at * five.size + member]
      was = old_rows[(same[0].number - 1) * five.size + member]
      words = if was.vote == "unknown" { "unknown" } else { "{was.vote}, {was.basis}" }
      expect row.uncorrected
        == if (row.vote, row.basis) == (was.vote, was.basis) { "" } else { words }
    }
  }
}

test "no plain words give a vote another tally than the one that was read" {
  (original, words) = (each(lines), each(lines))
  before = reconstruct("{roll}\nChen moved an amendment.\n{original}", five)
  after = with_meanings(before, [(3, :words(words))])
  tallies = rows_of(after).map(row => row.tally)
  for row in rows_of(before) {
    if row.tally is "not counted" | "tally unclear" { continue }
    is_kept = tallies.any(tally => tally.contains(row.tally))

    // A score that has lost its result is flagged, and not read another way.
    expect (original, words, is_kept or tallies.has("tally unclear")) == (original, words, true)
  }
}

test "a sentence that's corrected to itself marks nothing" (picks: List<u8>) {
  script = picks.first_items(10).map(line => (line, Edit.reworded(line)))
  meeting = corrected_by(script)
  expect meeting.refusals.is_empty() and answers(meeting) == answers(uncorrected_by(script))
  expect rows_of(meeting).all(row => row.uncorrected.is_empty())
}

test "any words at all can be tried on any sentence" (line: u8, picks: List<u8>, odd: Text) {
  vocabulary: List<Text> =
    lines.flat_map(one => one.split_text(" ").map(word => "{word.trim_suffix(".")}"))
  words = (picks.map(drawn => pick(vocabulary, drawn)).join(" ")) + odd
  before = reconstruct("{roll}\n{pick(lines, line)}", five)
  after = with_meanings(before, [(2, :words(words))])
  expect after.sentences() == before.sentences()
  expect runs_of(after.readings[1]).map(run => run.text).join("") == after.readings[1].words()
  expect rows_of(after).size == after.votes.size * five.size
}
