// Reads the words that follow "said" or "moved that". They record nothing, but they may tell of a
// vote or a departure that a deduction mustn't overrule.
import ./attendance { read_attendance }
import ./companions { is_about_a_group }
import ./counts { count_before }
import ./occasions { is_of_another_day }
import ./pieces { Clause, Who }
import ./statements { Finding }
import ./subjects { find_subject }
import ./voting { is_denied }

// `speakers` are those whom "he" or "she" would mean.
pub fn read_hearsay(quoted: Clause, speakers: [Who]) -> List<Finding> {
  var findings = read_attendance(quoted, :talk)
  for at, piece in quoted.pieces {
    choice = piece.choice() else continue

    // "Wu said he was opposed" is only debate.
    is_of_a_vote = choice is :abstain | :no_vote
      or quoted.at(at - 1).key == "voted"
      or quoted.at(at - 2).key == "recorded"
    if not is_of_a_vote or is_denied(quoted, at) or is_of_another_day(quoted, at) { continue }

    people = voters_at(quoted, at, speakers)
    if not people.is_empty() {
      findings.push(Finding { statement: :hearsay(choice, people), at })
    }
  }

  findings
}

fn voters_at(quoted: Clause, at: Int, speakers: [Who]) -> List<Who> {
  found = find_subject(quoted, at)
  if count_before(quoted, at) is not none or is_about_a_group(quoted, at, found) {
    return [:someone]
  }

  // "Wu asked to abstain" is about Wu, but "Wu argued that abstentions count" is not.
  subject = found else return if quoted.at(at).key == "abstentions" { [] } else { speakers }
  is_own = quoted.pieces[..at].last_where(piece => piece.is_name()) is some(name)
    and name.key is "he" | "she"
  if is_own and not speakers.is_empty() { speakers } else { subject.people }
}

pub fn speakers_in(clause: Clause) -> List<Who> {
  verb = clause.pieces.find_where(piece => piece.cue() == :speech) else return []
  find_subject(clause, verb)?.people else []
}
