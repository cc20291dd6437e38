// Reads one sentence, without regard to those around it.
import ../counting/evidence { Choice }
import ../text/sentences { Sentence }
import ../meeting/agenda { Reference }
import ./attendance { read_attendance }
import ./business { read_proposal, read_reference, wording }
import ./clauses { split_clauses, take_asides, take_quoted, take_talk }
import ./committees { mark_committee_votes }
import ./companions { possible_companions }
import ./exceptions { find_exceptions, stands_for_all }
import ./lexicon { Lexicon }
import ./marking { mark_pieces }
import ./pieces { Clause, Piece, Who }
import ./statements { Finding, Statement }
import ./subjects { Subject }
import ./voting { is_surely_a_vote, mark_dissents, read_voting }

// A clause, and what was found in it, in the order in which that takes effect.
pub data Passage {
  clause: Clause,
  wording: Text,
  reference: Reference?,
  findings: List<Finding>,
  is_surely_a_vote: Bool,
}

pub data Reading { sentence: Sentence, passages: List<Passage> }

pub fn Reading.statements(self) -> List<Statement> {
  @passages.flat_map(passage => passage.findings.map(finding => finding.statement))
}

pub fn Passage.has_word(self, words: [Text]) -> Bool {
  @clause.pieces.any(piece => words.has(piece.key))
}

pub fn read_sentence(take sentence: Sentence, lexicon: Lexicon) -> Reading {
  var passages = List<Passage>()
  for whole in split_clauses(mark_committee_votes(mark_pieces(sentence.text, lexicon))) {
    var clause = whole
    asides = take_asides(edit clause)
    passages.push(
      read_clause(
        sentence.text,
        clause,
        passages.flat_map(passage => leavers(passage.clause, passage.findings)),
      )
    )
    for aside in asides { passages.push(read_aside(sentence.text, aside)) }
  }

  Reading { sentence, passages }
}

// `gone` are those who left in the sentence's earlier clauses.
fn read_clause(text: Str, take clause: Clause, gone: [Who]) -> Passage {
  whole_wording = wording(text, clause, 0)
  talk = take_talk(edit clause)
  var findings = List<Finding>()
  if read_proposal(text, clause.without_committee()) is some(proposed) {
    _ = take_quoted(edit clause, proposed.wording_at)
    findings.push(Finding { statement: :proposed(proposed.proposal), at: proposed.at })
  }

  councils = clause.without_committee()
  findings += read_attendance(clause, :narrative) + read_voting(councils) + committee_vote(clause)
  findings += unexplained_companions(clause, findings, gone)
  findings += unexplained_names(councils, findings)
  findings += unexplained_exceptions(councils, findings)
  findings.sort_by(finding => (not describes_the_room(finding.statement), finding.at))

  // The talk goes back at the end, so that what was found in it has a piece to point to.
  (reference, is_vote) = (read_reference(councils), is_surely_a_vote(councils, findings))
  for finding in read_attendance(talk, :talk) {
    findings.push(Finding { ..finding, at: finding.at + clause.pieces.size })
  }

  clause.pieces += talk.pieces
  findings = mark_dissents(clause, findings)
  Passage { clause, wording: whole_wording, reference, findings, is_surely_a_vote: is_vote }
}

fn read_aside(text: Str, take clause: Clause) -> Passage {
  findings =
    read_attendance(clause, :aside) + mark_dissents(clause, read_voting(clause.without_committee()))
  Passage {
    wording: wording(text, clause, 0),
    clause,
    reference: none,
    findings,
    is_surely_a_vote: true,
  }
}

fn committee_vote(clause: Clause) -> List<Finding> {
  at = clause.pieces.find_where(
    piece => piece.is_committees
      and (piece.is_outcome() or piece.is_tally() or piece.is_vote_word())
  ) else return []
  has_tally = clause.pieces.any(piece => piece.is_committees and piece.is_tally())
  [Finding { statement: :committee_vote(has_tally), at }]
}

// In "It passed, with Wu absent", the absence comes before the vote though it's written after.
fn describes_the_room(statement: Statement) -> Bool {
  statement is :attendance(:present | :absent | :all_present, _)
}

fn leavers(clause: Clause, findings: [Finding]) -> List<Who> {
  findings
    .filter(finding => clause.at(finding.at).is_departure())
    .flat_map(finding => people_in(finding.statement))
}

// In "Wu left after a word with Tsai", and in "Wu left; Tsai followed", Tsai may have gone too.
fn unexplained_companions(clause: Clause, findings: [Finding], gone: [Who]) -> List<Finding> {
  // The "for" of "left to fetch Tsai for the motion" explains nothing.
  sure = findings.filter(
    finding => clause.at(finding.at).key != "for" or is_surely_a_vote(clause, [finding])
  )
  departure = sure.first_where(finding => clause.at(finding.at).is_departure())
  if departure is none and (gone.is_empty() or not sure.is_empty()) { return [] }

  at = departure?.at else 0
  is_after_official = (leavers(clause, sure) + gone).all(who => who == :outsider)
  explained = sure.flat_map(finding => people_in(finding.statement)) + gone
  possible_companions(clause, at, is_after_official)
    .filter(who => not explained.has(who))
    .map(who => Finding {
      statement: :attendance(if who == :someone { :left } else { :maybe_left }, [who]),
      at,
    })
}

// In "It passed unanimously, despite Wu", something is being said about Wu's vote.
fn unexplained_names(clause: Clause, findings: [Finding]) -> List<Finding> {
  at = findings.first_where(finding => finding.statement == :vote(:unanimous))?.at else return []
  explained = findings.flat_map(finding => people_in(finding.statement))
  people = clause.pieces[at..].filter_map(piece => piece.who())
  unclear_vote(people.filter(who => not explained.has(who)), :no_vote, at)
}

// Whoever is excepted from a vote did something else, and only another vote or an absence says
// what.
fn unexplained_exceptions(clause: Clause, findings: [Finding]) -> List<Finding> {
  is_about_all = clause.pieces.any(stands_for_all)
  excepted = find_exceptions(clause)
    .filter(exception => is_about_all or exception.names is not none)
    .flat_map(exception => exception.people(clause))
  explained = findings
    .filter(finding => finding.statement is :vote(_) | :attendance(:absent, _))
    .flat_map(finding => people_in(finding.statement).filter(who => who != :someone))
  vote_at = findings.first_where(finding => finding.statement is :vote(_))?.at
  at = vote_at else choice_of_all(clause) else return []
  people = excepted.filter(who => who != :outsider and not explained.has(who))
  unclear_vote(people, clause.at(at).choice() else :no_vote, at)
}

// Finds the vote in "All voted to approve it, except Wu", which names nobody as casting it.
fn choice_of_all(clause: Clause) -> Int? {
  whole = try clause.pieces.find_where(stands_for_all)
  whole
    + (try clause.pieces[whole..].find_where(
      piece => piece.key == "voted" or (piece.choice() is not none and piece.key != "for")
    ))
}

fn unclear_vote(people: [Who], choice: Choice, at: Int) -> List<Finding> {
  if people.is_empty() { return [] }
  [Finding { statement: :vote(:named(choice, Subject { people, footing: :unclear })), at }]
}

pub fn people_in(statement: Statement) -> List<Who> {
  match statement {
    :attendance(_, people) => people
    :headcount(_, _) | :vote(:counted(_, _)) => [:someone]
    :vote(:named(_, subject)) => subject.people
    :vote(:dissent(fact)) => people_in(:vote(fact))
    else => []
  }
}
