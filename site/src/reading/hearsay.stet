// Reads the words that speech.stet has found to be someone's. They record nothing, but they may
// tell of a vote or a departure that a deduction mustn't overrule.
import ./attendance { read_attendance }
import ./companions { is_about_a_group }
import ./counts { count_before }
import ./occasions { is_of_another_day }
import ./pieces { Clause, Who }
import ./promises { find_promises }
import ./reading { people_in }
import ./speech { DividedClause }
import ./statements { Finding }
import ./subjects { find_subject }
import ./voting { is_denied, read_voting }

// Reads the wording that's moved, and then the talk. Each finding has its place in the joined
// clause.
pub fn read_quotations(divided: DividedClause) -> List<Finding> {
  moved_at = divided.own.pieces.size
  talk_at = moved_at + divided.moved.pieces.size

  // The first word of a title such as "Funds left over" is taken for a stranger's name.
  in_wording = read_quoted(divided.moved, [])
    .filter(finding => people_in(finding.statement).any(who => who is not :stranger(_)))
  shifted(in_wording, moved_at) + shifted(read_quoted(divided.talk, divided.speakers), talk_at)
}

// `speakers` are those whom "he" or "she" would mean.
fn read_quoted(quoted: Clause, speakers: [Who]) -> List<Finding> {
  read_attendance(quoted, :talk)
    + read_promises(quoted, speakers)
    + read_spoken_votes(quoted, speakers)
}

fn shifted(findings: [Finding], start: Int) -> List<Finding> {
  findings.map(finding => Finding { ..finding, at: start + finding.at })
}

// Reads the votes and results in a clause's remarks. `councils` is without a committee's vote.
pub fn read_remarks(councils: Clause) -> List<Finding> {
  var findings = List<Finding>(), start = councils.skip(-1, 1, piece => piece.voice != :remark)
  if start >= councils.pieces.size { return findings }

  while start < councils.pieces.size {
    end = councils.skip(start, 1, piece => piece.voice == :remark)
    speakers = if start > 0 { find_subject(councils, start - 1)?.people else [] } else { [] }
    remark = Clause { pieces: copy councils.pieces[start..end] }
    findings += shifted(read_spoken_votes(remark, speakers), start)
    start = councils.skip(end - 1, 1, piece => piece.voice != :remark)
  }

  if not findings.is_empty() { return findings }

  // The rest is no hint, but it was understood, so the sentence isn't underlined.
  places = read_voting(councils).map(finding => finding.at)
  at = places.first_where(place => councils.at(place).voice == :remark) else return []
  [Finding { statement: :remark, at }]
}

fn read_spoken_votes(quoted: Clause, speakers: [Who]) -> List<Finding> {
  var findings = List<Finding>()
  for at, piece in quoted.pieces {
    choice = piece.choice() else continue

    // "Wu said he was opposed" is only debate.
    is_of_a_vote = choice is :abstain | :no_vote
      or quoted.at(at - 1).key == "voted"
      or quoted.at(at - 2).key == "recorded"
    if not is_of_a_vote or is_denied(quoted, at) or is_of_another_day(quoted, at) { continue }

    people = voters_at(quoted, at, speakers)
    if not people.is_empty() {
      findings.push(Finding { statement: :hearsay(choice, people), at })
    }
  }

  findings
}

// Reads "he would not vote" as a word of standing aside, like "he would abstain".
pub fn read_promises(words: Clause, speakers: [Who]) -> List<Finding> {
  find_promises(words).filter_map(promise => {
    people: List<Who> = if words.at(promise.modal - 1).key != "i" {
      voters_at(words, promise.modal, speakers)
    } else if speakers.is_empty() {
      [:someone]
    } else {
      speakers
    }

    if people.is_empty() or is_of_another_day(words, promise.at) { return none }
    Finding { statement: :hearsay(:no_vote, people), at: promise.at }
  })
}

fn voters_at(quoted: Clause, at: Int, speakers: [Who]) -> List<Who> {
  found = find_subject(quoted, at)
  if count_before(quoted, at) is not none or is_about_a_group(quoted, at, found) {
    return [:someone]
  }

  // "Wu asked to abstain" is about Wu, but "Wu argued that abstentions count" is not.
  subject = found else return if quoted.at(at).key == "abstentions" { [] } else { speakers }
  is_own = quoted.pieces[..at].last_where(piece => piece.is_name()) is some(name)
    and (name.key is "he" | "she" or (name.key == "they" and speakers is [:party(_)]))
  if is_own and not speakers.is_empty() { speakers } else { subject.people }
}
