// Reads one sentence, without regard to those around it.
import ../text/corrections { Meaning }
import ../text/sentences { Sentence, split_sentences }
import ../meeting/agenda { Reference }
import ./announcements { Announcement }
import ./attendance { read_attendance }
import ./business { read_reference, wording }
import ./party_roles { named_parties, possible_voters, voting_parties }
import ./committees { mark_committee_votes }
import ./dropped { flag_dropped }
import ./floor { read_floor }
import ./hearsay { read_promises, read_quotations, read_remarks }
import ./lexicon { Lexicon }
import ./marking { mark_pieces, with_stock_names }
import ./name_lists { join_name_lists }
import ./occasions { has_limit }
import ./pieces { Clause, Piece, Who }
import ./scope { mark_other_votes }
import ./speech { DividedClause, DividedSentence, divide_sentence, speakers_of_sentence }
import ./statements { Finding, Statement }
import ./subjects { colon_after }
import ./unexplained { leavers, unexplained_companions, unexplained_exceptions, unexplained_names }
import ./unread { mark_unread, may_cast_doubt }
import ./voting { is_surely_a_vote, mark_dissents, read_voting }

// A clause, and what was found in it, in the order in which that takes effect. Its pieces from
// `quoted_at` on are what someone said or moved.
pub data Passage {
  clause: Clause,
  quoted_at: Int,
  wording: Text,
  reference: Reference?,
  findings: List<Finding>,
  is_surely_a_vote: Bool,
}

// `sentence` is always as it was pasted. If it has a `correction`, the rest was read from that.
// `unread_people` are those whom it names and may have taken out of the room, unnoticed.
pub data Reading {
  sentence: Sentence,
  passages: List<Passage>,
  announcement: Announcement?,
  is_underlined: Bool = false,
  unread_people: List<Who> = [],
  correction: Meaning? = none,
}

// Returns the text that the pieces point into.
pub fn Reading.words(self) -> Str {
  match @correction {
    some(:words(words)) => words
    some(:nothing) => ""
    none => @sentence.text
  }
}

pub fn Reading.statements(self) -> List<Statement> {
  @passages.flat_map(passage => passage.findings.map(finding => finding.statement))
}

pub fn Passage.has_word(self, words: [Text]) -> Bool {
  @clause.pieces.any(piece => words.has(piece.key))
}

// Whether this is a list that follows "Present:".
pub fn Passage.is_roll(self, finding: Finding) -> Bool {
  finding.statement is :attendance(:present, _) and colon_after(@clause, finding.at) is not none
}

// Splits the text as it's read and cited, with each list of names on one line.
pub fn sentences_in(text: Str, lexicon: Lexicon) -> List<Sentence> {
  split_sentences(
    join_name_lists(text, lexicon),
    with_stock_names: words => with_stock_names(words, lexicon),
  )
}

// An announcement is only talk, unless `is_from_chair` says otherwise. The `next` sentence only
// matters to a party's name that ends a line.
pub fn read_sentence(
  take sentence: Sentence,
  lexicon: Lexicon,
  is_from_chair: Bool = false,
  next: Str = "",
) -> Reading {
  claim result.sentence == old sentence and result.correction is none

  marked = Clause { pieces: mark_pieces(sentence.text, lexicon, parties: :every_party) }
  (voters, named) = (possible_voters(marked, next, lexicon), named_parties(marked))
  var reading = read_with_voters(sentence, marked.pieces, voters, lexicon, is_from_chair)

  // A party that has no vote is only words to the reader, but it's underlined as a name would be.
  if not named.is_empty() and may_cast_doubt(reading) {
    mark_unread(edit reading, clauses_naming(named, reading.sentence.text, lexicon, is_from_chair))
  }

  reading
}

// A party is a name only if the sentence then gives all of it a vote or a promise. The others go
// back to being words, which may change what's said of the rest, so it's read until all have one.
fn read_with_voters(
  take sentence: Sentence,
  take pieces: List<Piece>,
  take voters: List<Piece>,
  lexicon: Lexicon,
  is_from_chair: Bool,
) -> Reading {
  claim result.sentence == old sentence and result.correction is none

  loop {
    if pieces.count(piece => piece.party() is not none) > voters.size {
      pieces = mark_pieces(sentence.text, lexicon, parties: :only(copy voters))
    }

    reading = read_pieces(sentence, pieces, is_from_chair)
    confirmed = voting_parties(reading.passages)
    if confirmed.size >= voters.size { return reading }
    voters = confirmed
  }
}

// Returns the clauses that the passages would have with these parties as names, and reads none.
fn clauses_naming(
  take parties: List<Piece>,
  text: Str,
  lexicon: Lexicon,
  is_from_chair: Bool,
) -> List<Clause> {
  pieces = mark_committee_votes(mark_pieces(text, lexicon, parties: :only(parties)))
  divide_sentence(text, pieces, is_from_chair).clauses
    .flat_map(divided => [divided.joined()] + divided.asides)
}

fn read_pieces(take sentence: Sentence, take marked: List<Piece>, is_from_chair: Bool) -> Reading {
  claim result.sentence == old sentence and result.correction is none

  var passages = List<Passage>(), gone = List<Who>()
  pieces = mark_committee_votes(marked)
  promisers = speakers_of_sentence(Clause { pieces })
  DividedSentence { clauses, announcement } = divide_sentence(sentence.text, pieces, is_from_chair)
  for divided in clauses {
    is_sequel = passages.any(
      earlier => earlier.findings.any(finding => finding.statement == :vote(:unanimous))
    )
    passage = read_clause(sentence.text, divided, gone, is_sequel, promisers)
    gone += leavers(passage.clause, passage.findings)
    is_on_roll = passage.findings.any(finding => finding.statement is :attendance(:present, _))
    passages.push(passage)
    for aside in divided.asides { passages.push(read_aside(sentence.text, aside, is_on_roll)) }
  }

  flag_dropped(edit passages, pieces)
  var reading = Reading { sentence, passages, announcement }
  if may_cast_doubt(reading) {
    mark_unread(edit reading, reading.passages.map(passage => passage.clause))
  }

  reading
}

// `gone` are those who left in the sentence's earlier clauses, and `is_sequel` says that one of
// those had a unanimous vote. `promisers` are the speakers of a sentence that reports speech, in
// which a promise may stand outside the words that follow "said".
fn read_clause(
  text: Str,
  divided: DividedClause,
  gone: [Who],
  is_sequel: Bool,
  promisers: List<Who>?,
) -> Passage {
  clause = divided.own
  var findings = List<Finding>()
  if divided.proposed is some(proposed) {
    findings.push(Finding { statement: :proposed(proposed.proposal), at: proposed.at })
  }

  blanked = clause.as_record()
  councils = blanked else clause
  findings += read_attendance(clause, :narrative) + read_voting(councils) + committee_vote(clause)
  findings += unexplained_companions(clause, findings, gone)
  findings += unexplained_names(councils, findings, is_sequel)
  findings += unexplained_exceptions(councils, findings)
  findings += read_floor(text, councils)
  findings.sort_by(finding => (not describes_the_room(finding.statement), finding.at))

  (reference, is_vote) = (read_reference(councils), is_surely_a_vote(councils, findings))

  findings += read_remarks(clause.without_committee() else clause)
  if promisers is some(people) { findings += read_promises(clause, people) }
  findings += read_quotations(divided)

  joined = divided.joined()
  mark_other_votes(joined, edit findings)
  mark_dissents(joined, edit findings)
  Passage {
    clause: joined,
    quoted_at: clause.pieces.size,
    wording: divided.wording,
    reference,
    findings,
    is_surely_a_vote: is_vote,
  }
}

fn read_aside(text: Str, take clause: Clause, is_on_roll: Bool) -> Passage {
  var findings = read_attendance(clause, :aside)
    + read_voting(clause.as_record() else clause)
    + read_remarks(clause)

  // This is "Wu (from 10:30)". Its "for" would otherwise be a Yes, in "(only for Motion 2)".
  if is_on_roll and has_limit(clause, 1) and clause.at(0).who() is some(who) {
    findings = [Finding { statement: :attendance(:untimed, [who]), at: 0 }]
  }

  mark_dissents(clause, edit findings)
  Passage {
    wording: wording(text, clause, 0),
    quoted_at: clause.pieces.size,
    clause,
    reference: none,
    findings,
    is_surely_a_vote: true,
  }
}

fn committee_vote(clause: Clause) -> List<Finding> {
  at = clause.pieces.find_where(
    piece => piece.is_committees
      and (piece.is_outcome() or piece.is_tally() or piece.is_vote_word())
  ) else return []
  has_tally = clause.pieces.any(piece => piece.is_committees and piece.is_tally())
  [Finding { statement: :committee_vote(has_tally), at }]
}

// In "It passed, with Wu absent", the absence comes before the vote though it's written after.
fn describes_the_room(statement: Statement) -> Bool {
  statement is :attendance(:present | :absent | :all_present | :others_present, _)
}

pub fn people_in(statement: Statement) -> List<Who> {
  match statement {
    :attendance(_, people) | :hearsay(_, people) | :other_votes(_, people) => people
    :headcount(_, _) | :vote(:counted(_, _) | :dissent(:counted(_, _))) => [:someone]
    :vote(:named(_, subject) | :dissent(:named(_, subject))) => subject.people
    else => []
  }
}
