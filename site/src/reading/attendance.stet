// Reads what a clause says about who is in the room.
import ../meeting/room { Change, uncertain }
import ../text/cues { Cue }
import ./companions { is_about_a_group, with_companions }
import ./counts { count_before, headcount_after, is_about_some }
import ./exceptions { find_exceptions }
import ./occasions { has_limit, is_elsewhere, is_of_another_day }
import ./pieces { Clause, Who }
import ./statements { Finding, Statement }
import ./subjects { NameList, Subject, find_subject, has_other_object }
import ./words { is_council, is_helping_word, stands_for_all }

// An aside is in brackets after a name, and talk is what someone said.
pub type Setting = narrative | aside | talk

table change_for(cue: Cue) -> Change? {
  :present      => :present
  :absent       => :absent
  :arrived      => :arrived
  :left         => :left
  :chair        => :chair
  :silent_chair => :silent_chair
  _             => none
}

// The roster's parties aren't used to guess who came or went.
pub fn read_attendance(whole: Clause, setting: Setting) -> List<Finding> {
  unnamed = whole.without_parties()
  clause = unnamed else whole
  var findings = List<Finding>()
  for at, piece in clause.pieces {
    cue = piece.cue() else continue

    // Whoever missed a committee's vote may or may not be in the council's room.
    is_hearsay =
      (piece.is_committees and cue is not :arrived | :left) or is_of_another_day(clause, at)
    var statements = statements_at(clause, at, cue, if is_hearsay { :talk } else { setting })
    if piece.is_mention { statements = statements.flat_map(as_mention) }

    for statement in statements { findings.push(Finding { statement, at }) }
  }

  findings + on_both_sides(findings)
}

// What's said in debate places nobody, but it casts as much doubt as a record would.
fn as_mention(statement: Statement) -> List<Statement> {
  :attendance(change, people) = statement else return [statement]
  if change is :not_all_present | :maybe_left | :maybe_arrived | :untimed { return [statement] }

  doubt = Statement.attendance(uncertain(change), people)
  has_unnamed =
    change == :silent_chair or (change is :arrived | :left | :absent and people.has(:someone))
  if has_unnamed { [doubt, :attendance(change, [:someone])] } else { [doubt] }
}

// In "Absent was Wu, and Lin and Tsai were present", both phrases can reach all three names.
fn on_both_sides(findings: [Finding]) -> List<Finding> {
  var absent = List<Who>(), present = List<Who>()
  for finding in findings {
    if finding.statement is :attendance(:absent, people) { absent += people }
    if finding.statement is :attendance(:present | :chair | :silent_chair, people) {
      present += people
    }
  }

  both = absent.filter(who => who is :member(_) and present.has(who))
  if both.is_empty() { return [] }
  [Finding { statement: :attendance(:untimed, both), at: findings[findings.size - 1].at }]
}

fn statements_at(clause: Clause, at: Int, cue: Cue, setting: Setting) -> List<Statement> {
  if cue == :adjourned and setting == :narrative and clause.at(at + 1).key != "for" {
    return [:adjourned]
  }

  change = change_for(if cue == :chair and casts_no_vote(clause, at) { :silent_chair } else { cue })
    else return []
  if change is :present | :arrived and denied_subject(clause, at) is some(subject) {
    return about_subject(clause, at, :absent, subject, setting)
  }

  headcount = headcount_at(clause, at, change)
  found = find_subject(clause, at)
  var statements = List<Statement>()
  if change == :present and about_everyone(clause, at, setting) is some(general) {
    statements = general
  } else if change == :absent and excepted_as_absent(clause, at) is some(people) {
    statements = [:attendance(if setting == :talk { :maybe_left } else { :absent }, people)]
  } else if found is some(subject) and (headcount is none or subject.people != [:someone]) {
    is_movement = change is :arrived | :left | :absent
    whole = if is_movement { with_companions(clause, at, subject) } else { subject }
    statements = about_subject(clause, at, change, whole, setting)
  } else if change == :left {
    // In "The reporters left, followed by Wu", only the companion is a member.
    followers = with_companions(clause, at, Subject { people: [], footing: :clear })
    if not followers.people.is_empty() {
      statements = about_subject(clause, at, change, followers, setting)
    }
  }

  has_unnamed = if setting == :talk {
    is_told_of_walkout(clause, at, found)
  } else {
    change is :left | :absent and is_about_unnamed(clause, at, found)
  }

  if has_unnamed { statements.push(:attendance(change, [:someone])) }

  if headcount is some(statement) and setting == :narrative { statements.push(statement) }
  statements
}

// Finds "presided over the meeting without voting" and "presided but did not vote".
fn casts_no_vote(clause: Clause, at: Int) -> Bool {
  end = clause.skip(
    at,
    1,
    piece => not (piece.is_name() or piece.is_outcome() or piece.key == "which"),
  )
  any place in at + 1..end {
    clause.at(place).cue() == :no_vote
      or (clause.at(place).key == "without"
        and clause.at(clause.skip(place, 1, piece => piece.key == "a")).is_vote_word())
  }
}

// Finds Wu in "Wu had not arrived" and in "Wu was not yet present".
fn denied_subject(clause: Clause, at: Int) -> Subject? {
  denial = clause.skip(at, -1, piece => is_helping_word(piece) or piece.key == "yet")
  if clause.at(denial).key is "not" | "never" { find_subject(clause, denial) } else { none }
}

// Whether members may have gone who aren't named. A number who are absent is a headcount instead.
fn is_about_unnamed(clause: Clause, at: Int, found: Subject?) -> Bool {
  if is_about_a_group(clause, at, found) or is_about_some(clause, at) { return true }
  if clause.at(at).is_boycott() and (found?.people.has(:someone) else true) { return true }
  if count_before(clause, at) is some(count) { return count > 0 and clause.at(at).is_departure() }

  subject = found else return false
  who = clause.at(clause.skip(at, -1, is_helping_word)).who() else return false
  who is :someone | :everyone and subject.footing == :clear and subject.people.has(who)
}

// In talk, "many left" or "he left it to us" is seldom about the room.
fn is_told_of_walkout(clause: Clause, at: Int, found: Subject?) -> Bool {
  subject = clause.at(clause.skip(at, -1, is_helping_word))
  is_about_members = is_about_a_group(clause, at, found)
    or (subject.who() == :someone and subject.key is not "he" | "she" | "they")
  clause.at(at).is_departure() and is_about_members and not has_other_object(clause, at)
}

fn about_subject(
  clause: Clause,
  at: Int,
  change: Change,
  subject: Subject,
  setting: Setting,
) -> List<Statement> {
  earlier = clause.pieces[..at]
  if change == :present and earlier.find_where(piece => piece.key == "neither") is some(start) {
    return [:attendance(:absent, earlier[start..].filter_map(piece => piece.who()))]
  }

  // "Wu left at ten and returned at eleven" doesn't say which votes came in between.
  is_round_trip = change == :arrived
    and earlier.count(piece => piece.is_name()) == subject.people.size
    and earlier.any(piece => piece.cue() == :left)
  is_listed_apart =
    change is :arrived | :left and (setting == :aside or subject.footing == :labeled)
  is_part_time = change == :present and setting != :talk and has_limit(clause, at + 1)
  if is_round_trip or is_listed_apart or is_part_time {
    return [:attendance(:untimed, subject.people)]
  }

  is_unsure = setting == :talk
    or subject.footing == :unclear
    or has_other_object(clause, at)
    or (change == :present and clause.at(at + 1).key is "earlier" | "before")
    or (change == :present and is_elsewhere(clause, at))
  if not is_unsure { return [:attendance(change, subject.people)] }

  // Someone chairs without a vote, even if it's unclear who.
  var statements: List<Statement> = [:attendance(uncertain(change), subject.people)]
  if change == :silent_chair and setting != :talk {
    statements.push(:attendance(change, [:someone]))
  }

  statements
}

// Reads "All members were present" and "All other members were present", with their exceptions.
// Returns none if it's about particular people.
fn about_everyone(clause: Clause, at: Int, setting: Setting) -> List<Statement>? {
  earlier = clause.pieces[..at]
  is_stated = setting == :narrative
    and clause.at(at - 1).key is "were" | "was" | "being"
    and clause.at(at - 2).key != "who"
  others = if is_stated { find_all_others(clause, at) } else { none }
  whole = others?.first else earlier.find_where(
    piece => piece.who() == :everyone or (is_stated and piece.key is "everyone" | "everybody")
  )
  if whole is none {
    // "All were present except Wu" may not be about the whole council, but it is about Wu.
    missing = if is_stated and earlier.any(stands_for_all) { those_missing(clause, at) } else { [] }
    return if missing.is_empty() { none } else { missing }
  }

  if not is_stated { return [] }

  // "All members of the caucus" aren't the whole council.
  qualifier = earlier[(others?.last else try whole) + 1..]
  is_of_a_part = qualifier.first()?.key == "of"
    and not qualifier.any(piece => is_council(piece) or piece.key.ends_with("assembly"))
  if is_of_a_part or is_elsewhere(clause, at) { return those_missing(clause, at) }

  is_denied = clause.at((try whole) - 1).key is "not" | "quite" | "almost" | "nearly"
  change: Change = if is_denied {
    :not_all_present
  } else if others is none {
    :all_present
  } else {
    :others_present
  }

  those_missing(clause, at) + [:attendance(change, [:everyone])]
}

// Finds "all other members", "all others" or "everyone else" before this place.
fn find_all_others(clause: Clause, end: Int) -> NameList? {
  for first in 0..end {
    next = clause.skip(first, 1, piece => piece.key == "the")
    match (clause.at(first).key, clause.at(next).key) {
      ("all", "others") | ("everyone" | "everybody", "else") => return NameList {
        first,
        last: next,
      }
      ("all", "other" | "remaining") if clause.at(next + 1).who() == :someone => return NameList {
        first,
        last: next + 1,
      }
      else => {}
    }
  }

  none
}

// In "all were present and voted in favor, except Wu", the exception may be only to the vote.
fn those_missing(clause: Clause, at: Int) -> List<Statement> {
  find_exceptions(clause).filter_map(exception => {
    between = clause.pieces[min(at, exception.at)..max(at, exception.at)]
    if at < exception.at and between.any(stands_for_all) { return none }

    is_unsure = between.any(
      piece => piece.is_outcome() or piece.key is "voted" | "voting" or piece.cue() == :left
    )
    Statement.attendance(if is_unsure { :maybe_left } else { :absent }, exception.people(clause))
  })
}

// Finds Wu in "except Wu, who was absent".
fn excepted_as_absent(clause: Clause, at: Int) -> List<Who>? {
  if clause.at(at - 2).key != "who" { return none }
  last = clause.skip(at - 2, -1, piece => piece.key == ",")
  find_exceptions(clause).first_where(exception => exception.names?.last == last)?.people(clause)
}

// Finds "Twelve members were present" and "Present (12)".
fn headcount_at(clause: Clause, at: Int, change: Change) -> Statement? {
  if change is not :present | :absent { return none }
  count = try (count_before(clause, at) else headcount_after(clause, at))
  :headcount(if change == :present { :present } else { :absent }, count)
}
