// Finds the members whom a clause names beside a vote or a departure, without saying what they did.
// They're put in doubt, so that they aren't counted with everyone else.
import ../counting/evidence { Choice }
import ./companions { possible_companions }
import ./exceptions { find_exceptions }
import ./pieces { Clause, Piece, Who }
import ./reading { people_in }
import ./statements { Finding }
import ./subjects { Subject }
import ./voting { is_surely_a_vote }
import ./words { stands_for_all }

pub fn leavers(clause: Clause, findings: [Finding]) -> List<Who> {
  findings
    .filter(finding => clause.at(finding.at).is_departure())
    .flat_map(finding => people_in(finding.statement))
}

// In "Wu left after a word with Tsai", and in "Wu left; Tsai followed", Tsai may have gone too.
pub fn unexplained_companions(clause: Clause, findings: [Finding], gone: [Who]) -> List<Finding> {
  // The "for" of "left to fetch Tsai for the motion" explains nothing.
  sure = findings.filter(
    finding => clause.at(finding.at).key != "for" or is_surely_a_vote(clause, [finding])
  )
  departure = sure.first_where(finding => clause.at(finding.at).is_departure())?.at
  if departure is none and (gone.is_empty() or not sure.is_empty()) { return [] }

  at = departure else 0
  is_after_official = (leavers(clause, sure) + gone).all(who => who == :outsider)
  explained = sure.flat_map(finding => people_in(finding.statement)) + gone
  possible_companions(clause, at, is_after_official)
    .filter(who => not explained.has(who))
    .map(who => Finding {
      statement: :attendance(if who == :someone { :left } else { :maybe_left }, [who]),
      at,
    })
}

// In "It passed unanimously, despite Wu", and in "Without Wu, it passed unanimously", something is
// being said about Wu's vote. `is_sequel` says that an earlier clause had the "unanimously".
pub fn unexplained_names(clause: Clause, findings: [Finding], is_sequel: Bool) -> List<Finding> {
  tally_at = findings.first_where(finding => finding.statement == :vote(:unanimous))?.at
  if tally_at is none and not (is_sequel and findings.is_empty()) { return [] }

  explained = findings.flat_map(finding => people_in(finding.statement))
  var people = List<Who>()
  for at, piece in clause.pieces {
    who = piece.who() else continue
    is_doubted = (tally_at is some(tally) and at > tally)
      or (who is :member(_) | :one_of(_) and not has_usual_part(clause, at))
    if is_doubted and not explained.has(who) { people.push(who) }
  }

  unclear_vote(people, :no_vote, tally_at else 0)
}

// Whether the name at this place is that of a mover, a seconder or someone who speaks.
pub fn has_usual_part(clause: Clause, at: Int) -> Bool {
  link = clause.skip(at, -1, piece => piece.is_name() or piece.key is "and" | ",")
  next = clause.skip(at, 1, piece => piece.is_name() or piece.key == "and")
  (clause.at(link).key is "by" | "of" | "from" and is_of_business(clause.at(link - 1)))
    or is_of_business(clause.at(if clause.at(next).key == "'" { next + 2 } else { next }))
}

fn is_of_business(piece: Piece) -> Bool {
  piece.is_question()
    or piece.cue() is some(:moved | :speech)
    or piece.key is "second" | "seconded" | "sponsored" | "made" | "put" | "declared" | "announced"
}

// Whoever is excepted from a vote did something else, and only another vote or an absence says
// what.
pub fn unexplained_exceptions(clause: Clause, findings: [Finding]) -> List<Finding> {
  is_about_all = clause.pieces.any(stands_for_all)
  excepted = find_exceptions(clause)
    .filter(exception => is_about_all or exception.names is not none)
    .flat_map(exception => exception.people(clause))
  explained = findings
    .filter(finding => finding.statement is :vote(_) | :attendance(:absent, _))
    .flat_map(finding => people_in(finding.statement).filter(who => who != :someone))
  vote_at = findings.first_where(finding => finding.statement is :vote(_))?.at
  at = vote_at else choice_of_all(clause) else return []
  people = excepted.filter(who => who != :outsider and not explained.has(who))
  unclear_vote(people, clause.at(at).choice() else :no_vote, at)
}

// Finds the vote in "All voted to approve it, except Wu", which names nobody as casting it.
fn choice_of_all(clause: Clause) -> Int? {
  whole = try clause.pieces.find_where(stands_for_all)
  distance =
    try clause.pieces[whole..].find_where(piece => piece.key == "voted" or piece.is_plain_choice())
  whole + distance
}

fn unclear_vote(people: [Who], choice: Choice, at: Int) -> List<Finding> {
  if people.is_empty() { return [] }
  [Finding { statement: :vote(:named(choice, Subject { people, footing: :unclear })), at }]
}
