// Reads what a clause says about who is in the room.
import ../meeting/room { Change, uncertain }
import ../text/cues { Cue }
import ./pieces { Clause }
import ./statements { Finding, Statement }
import ./subjects { Subject, find_subject, has_other_object, is_helping_word, people_from }

// An aside is in brackets after a name, and talk is what someone said.
pub type Setting = narrative | aside | talk

table change_for(cue: Cue) -> Change? {
  :present      => :present
  :absent       => :absent
  :arrived      => :arrived
  :left         => :left
  :chair        => :chair
  :silent_chair => :silent_chair
  _             => none
}

pub fn read_attendance(clause: Clause, setting: Setting) -> List<Finding> {
  var findings = List<Finding>()
  for at, piece in clause.pieces {
    cue = piece.cue() else continue
    for statement in statements_at(clause, at, cue, setting) {
      findings.push(Finding { statement, at })
    }
  }

  findings
}

fn statements_at(clause: Clause, at: Int, cue: Cue, setting: Setting) -> List<Statement> {
  if cue == :adjourned and setting == :narrative and clause.at(at + 1).key != "for" {
    return [:adjourned]
  }

  change = change_for(cue) else return []
  headcount = headcount_at(clause, at, change)
  var statements = List<Statement>()
  if find_subject(clause, at) is some(subject)
      and (headcount is none or subject.people != [:someone]) {
    statements = about_subject(clause, at, change, subject, setting)
  }

  if headcount is some(statement) and setting == :narrative { statements.push(statement) }
  statements
}

fn about_subject(
  clause: Clause,
  at: Int,
  change: Change,
  subject: Subject,
  setting: Setting,
) -> List<Statement> {
  earlier = clause.pieces[..at]
  if change == :present and earlier.any(piece => piece.who() == :everyone) {
    is_stated = setting == :narrative and clause.at(at - 1).key is "were" | "being"
    return if is_stated { all_present_except(clause) } else { [] }
  }

  if change == :present and earlier.find_where(piece => piece.key == "neither") is some(start) {
    return [:attendance(:absent, earlier[start..].filter_map(piece => piece.who()))]
  }

  // "Wu left at ten and returned at eleven" doesn't say which votes came in between.
  is_round_trip = change == :arrived
    and earlier.count(piece => piece.is_name()) == subject.people.size
    and earlier.any(piece => piece.cue() == :left)
  is_listed_apart =
    change is :arrived | :left and (setting == :aside or subject.footing == :labeled)
  if is_round_trip or is_listed_apart { return [:attendance(:untimed, subject.people)] }

  is_unsure = setting == :talk
    or subject.footing == :unclear
    or has_other_object(clause, at)
    or (change == :present and clause.at(at + 1).key is "earlier" | "before")
  [:attendance(if is_unsure { uncertain(change) } else { change }, subject.people)]
}

fn all_present_except(clause: Clause) -> List<Statement> {
  everyone = Statement.attendance(:all_present, [:everyone])
  word = clause.pieces.find_where(piece => piece.key == "except") else return [everyone]
  missing = people_from(clause, clause.skip(word, 1, piece => piece.key == "for"))
  [:attendance(:absent, if missing.is_empty() { [:someone] } else { missing }), everyone]
}

// Finds "Twelve members were present" and "Present (12)".
fn headcount_at(clause: Clause, at: Int, change: Change) -> Statement? {
  if change is not :present | :absent { return none }
  count = try (count_before(clause, at) else count_after(clause, at))
  :headcount(if change == :present { :present } else { :absent }, count)
}

fn count_before(clause: Clause, at: Int) -> u16? {
  last = clause.skip(at, -1, piece => is_helping_word(piece) or piece.who() == :someone)
  _ = try clause.at(last).count()

  // In "11 of the 13 members", it's the first number that counts.
  earlier = clause.skip(last, -1, piece => piece.key is "out" | "of" | "the")
  clause.at(earlier).count() else clause.at(last).count()
}

fn count_after(clause: Clause, at: Int) -> u16? {
  next = clause.skip(at, 1, piece => piece.key is "(" | ":")
  if clause.at(next + 1).kind is :word | :proper { none } else { clause.at(next).count() }
}
