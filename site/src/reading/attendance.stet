// Reads what a clause says about who is in the room.
import ../meeting/room { Change, uncertain }
import ../text/cues { Cue }
import ./pieces { Clause }
import ./statements { Finding, Statement }
import ./subjects { Subject, find_subject, has_other_object, is_helping_word, people_from }

// An aside is in brackets after a name, and talk is what someone said.
pub type Setting = narrative | aside | talk

table change_for(cue: Cue) -> Change? {
  :present      => :present
  :absent       => :absent
  :arrived      => :arrived
  :left         => :left
  :chair        => :chair
  :silent_chair => :silent_chair
  _             => none
}

pub fn read_attendance(clause: Clause, setting: Setting) -> List<Finding> {
  var findings = List<Finding>()
  for at, piece in clause.pieces {
    cue = piece.cue() else continue
    for statement in statements_at(clause, at, cue, setting) {
      findings.push(Finding { statement, at })
    }
  }

  findings
}

fn statements_at(clause: Clause, at: Int, cue: Cue, setting: Setting) -> List<Statement> {
  if cue == :adjourned and setting == :narrative and clause.at(at + 1).key != "for" {
    return [:adjourned]
  }

  change = change_for(cue) else return []
  var statements = List<Statement>()
  headcount = headcount_at(clause, at, change)
  if find_subject(clause, at) is some(subject)
      and (headcount is none or subject.people != [:someone]) {
    is_sure = setting != :talk and subject.footing != :unclear and not has_other_object(clause, at)
    if change == :present and clause.pieces[..at].any(piece => piece.who() == :everyone) {
      if setting == :narrative and clause.at(at - 1).key is "were" | "being" {
        statements = all_present_except(clause)
      }
    } else {
      statements.push(:attendance(qualified(change, subject, setting, is_sure), subject.people))
    }
  }

  if headcount is some(statement) and setting == :narrative { statements.push(statement) }
  statements
}

fn qualified(change: Change, subject: Subject, setting: Setting, is_sure: Bool) -> Change {
  is_listed_apart = setting == :aside or subject.footing == :labeled
  if change is :arrived | :left and is_listed_apart { return :untimed }
  if is_sure { change } else { uncertain(change) }
}

fn all_present_except(clause: Clause) -> List<Statement> {
  everyone = Statement.attendance(:all_present, [:everyone])
  word = clause.pieces.find_where(piece => piece.key == "except") else return [everyone]
  missing = people_from(clause, clause.skip(word, 1, piece => piece.key == "for"))
  [:attendance(:absent, if missing.is_empty() { [:someone] } else { missing }), everyone]
}

// Finds "Twelve members were present" and "Present (12)".
fn headcount_at(clause: Clause, at: Int, change: Change) -> Statement? {
  if change is not :present | :absent { return none }
  count = try (count_before(clause, at) else count_after(clause, at))
  :headcount(if change == :present { :present } else { :absent }, count)
}

fn count_before(clause: Clause, at: Int) -> u16? {
  last = clause.skip(at, -1, piece => is_helping_word(piece) or piece.who() == :someone)
  _ = try clause.at(last).count()

  // In "11 of the 13 members", it's the first number that counts.
  earlier = clause.skip(last, -1, piece => piece.key is "out" | "of" | "the")
  clause.at(earlier).count() else clause.at(last).count()
}

fn count_after(clause: Clause, at: Int) -> u16? {
  next = clause.skip(at, 1, piece => piece.key is "(" | ":")
  if clause.at(next + 1).kind is :word | :proper { none } else { clause.at(next).count() }
}
