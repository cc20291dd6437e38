// Works out which vote each passage is about, and adds what it says to that vote's record.
import ../counting/evidence { Choice }
import ../reading/announcements { Announcement }
import ../reading/business { implied_proposal }
import ../reading/pieces { Who }
import ../reading/reading { Passage }
import ../reading/statements { Outcome, VoteFact }
import ../reading/subjects { Subject }
import ../reading/words { is_council }
import ../text/sentences { Sentence }
import ./agenda { Agenda, Paper, Proposal, Reference }
import ./flags { Flag }
import ./record { Hint, Naming, Record, party_namings }
import ./written { has_room_doubts }

// The vote that the minutes were last describing, and where.
type Current { question: Int, sentence: Int, paragraph: Int }

// A committee's vote that the minutes were last describing, and where.
type CommitteeVote { sentence: Int, has_tally: Bool }

// From `sentence` on, a decided question was given names or figures that stood apart from it.
type Stray { question: Int, sentence: Int }

// The records are kept by their question.
pub type Teller {
  pub records: Map<Int, Record> = Map(),
  current: Current? = none,
  committee: CommitteeVote? = none,
  // These go to each vote that's taken, until a main motion has been decided.
  pub readonly awaited: List<Hint> = [],
  // These go to every vote of the meeting.
  pub general: List<Hint> = [],
  strays: List<Stray> = [],
  // These go to the next vote that's taken.
  pub early_dissents: List<Flag> = [],
}

pub fn Teller.new() -> Teller { Teller {} }

pub fn Teller.move_on(edit self) { @current = none }

// The minutes are still describing the current vote in this sentence.
pub fn Teller.stay_on(edit self, sentence: Int) {
  if edit @current is some(current) { current.sentence = sentence }
}

// Whatever vote was being described in the sentence before goes on past this one.
pub fn Teller.pass_over(edit self, sentence: Int) {
  if @described_in(sentence - 1) is not none { @stay_on(sentence) }
  if edit @committee is some(vote) and vote.sentence == sentence - 1 { vote.sentence = sentence }
}

pub fn Teller.described_in(self, sentence: Int) -> Int? {
  if @current?.sentence == sentence { @current?.question } else { none }
}

pub fn Teller.hear_of_committee(edit self, sentence: Int, has_tally: Bool) {
  @committee = CommitteeVote { sentence, has_tally }
}

// Whether these are the names or figures of a committee's vote that has just been described.
pub fn Teller.stays_with_committee(edit self, passage: Passage, sentence: Int) -> Bool {
  CommitteeVote { sentence: last, has_tally } = @committee.take() else return false
  gives_tally = passage.findings.any(finding => finding.statement is :vote(:score(_) | :unanimous))
  is_theirs = sentence - last <= 1
    and outcome_of(passage) is none
    and not (has_tally and gives_tally)
    and not passage.clause.pieces.any(is_council)
  if is_theirs { @hear_of_committee(sentence, has_tally or gives_tally) }
  is_theirs
}

// Returns the question of the vote that this passage directly follows, unless it names another.
pub fn Teller.just_described(self, agenda: Agenda, passage: Passage, sentence: Sentence) -> Int? {
  current = try @current
  is_same = passage.reference is none
    or agenda.matches(agenda.questions[current.question], passage.reference)
  if is_same and sentence.number - current.sentence <= 1 { current.question } else { none }
}

// Returns the question of the last vote, if there's no other that this passage could be about.
pub fn Teller.last_decided(self, agenda: Agenda, passage: Passage) -> Int? {
  question = (try @current).question
  is_only_one = agenda.find_open(passage.reference) is none
    and agenda.matches(agenda.questions[question], passage.reference)
  if is_only_one { question } else { none }
}

// What's said just after a vote is about that vote, and a word of standing aside is otherwise about
// the business to come. One that `reaches_on` is tried against both.
pub fn Teller.hear_say(edit self, described: Int?, hints: [Hint], reaches_on: Bool) {
  if described is some(question) and edit @records.get(question) is some(record) {
    if record.is_counted() {
      record.hints.extend(hints)
      if not reaches_on { return }
    }
  }

  @awaited += hints.filter(hint => hint.choice is :abstain | :no_vote)
}

// A dissent that's no part of a vote's account may be debate, or a vote that's written out of
// place.
pub fn Teller.doubt_dissent(edit self, agenda: Agenda, passage: Passage, sentence: Int) {
  flag = Flag { problem: :unclear_voters, sentence }
  if @last_decided(agenda, passage) is some(question)
      and edit @records.get(question) is some(record) {
    record.doubts.push(flag)
    @strays.push(Stray { question, sentence })
  } else {
    @early_dissents.push(flag)
  }
}

pub fn Teller.finish_motion(edit self) { @awaited.clear() }

pub fn hints_about(people: [Who], choice: Choice, sentence: Int) -> List<Hint> {
  people.filter_map(who => match who {
    :member(member) => some(Hint { choice, sentence, among: [member] })
    :one_of(members) => some(Hint { choice, sentence, among: members })
    :party(party) => some(Hint { choice, sentence, among: party.members })
    :stranger(_) | :someone | :everyone => some(Hint { choice, sentence, bars_unanimity: true })
    :outsider => none
  })
}

// Returns none if the passage is only debate.
pub fn Teller.choose_question(
  edit self,
  edit agenda: Agenda,
  passage: Passage,
  sentence: Sentence,
) -> Int? {
  described = @just_described(agenda, passage, sentence)
  if not passage.is_surely_a_vote and not @has_begun(described) { return none }

  known = match outcome_of(passage) {
    some(outcome) => if @is_restated(described, passage, outcome) {
      described
    } else {
      agenda.find_open(passage.reference)
    }
    none => if described is none {
      @question_of_detail(agenda, passage, sentence)
    } else {
      described
    }
  }

  question = known else agenda.propose(proposal_implied_by(passage), sentence.number)
  if described is none and @is_stray(agenda, question, passage, sentence) {
    @strays.push(Stray { question, sentence: sentence.number })
  }

  @current = Current { question, sentence: sentence.number, paragraph: sentence.paragraph }
  question
}

// Names or figures that come ahead of any question may turn out to be about a paper.
fn proposal_implied_by(passage: Passage) -> Proposal {
  reference = passage.reference else Reference { kind: :motion }
  is_unknown = passage.reference is none and outcome_of(passage) is none
  Proposal {
    ..implied_proposal(reference, passage.wording),
    may_adopt: if is_unknown { Paper.all } else { [] },
  }
}

// A recusal is likelier to open the next business than to be an afterthought.
fn Teller.is_stray(
  self,
  agenda: Agenda,
  question: Int,
  passage: Passage,
  sentence: Sentence,
) -> Bool {
  is_apart = @current?.paragraph != sentence.paragraph
    or passage.findings.any(finding => finding.statement is :vote(:named(:abstain | :no_vote, _)))
  is_apart and not agenda.questions[question].is_open and passage.reference?.number is none
}

// If the next motion has no number, it may have begun under a heading that wasn't recognized. Then
// the stray names may be from either vote.
pub fn Teller.doubt_strays(edit self, agenda: Agenda) {
  proved require every _, record in @records { has_room_doubts(record) }
  claim every _, record in @records { has_room_doubts(record) }

  for Stray { question, sentence } in copy @strays {
    invariant every _, record in @records { has_room_doubts(record) }

    next = agenda.questions.find_where(other => other.sentence > sentence) else continue
    proposal = agenda.questions[next].proposal
    if proposal.kind is not :motion | :adoption or proposal.number is not none { continue }

    for id, edit record in @records {
      if id == question { record.namings.retain(naming => naming.sentence < sentence) }
      if id == question or agenda.questions[id].root == next {
        record.doubts.push(Flag { problem: :unclear_voters, sentence })
      }
    }
  }
}

fn Teller.has_begun(self, question: Int?) -> Bool {
  record = @records.get(question else return false) else return false
  record.is_counted() or record.namings.any(naming => naming.choice is :yes | :no)
}

fn outcome_of(passage: Passage) -> Outcome? {
  for finding in passage.findings {
    if finding.statement is :vote(:outcome(outcome)) { return outcome }
  }

  none
}

// "The Speaker declared the motion adopted" is no second vote.
fn Teller.is_restated(self, described: Int?, passage: Passage, outcome: Outcome) -> Bool {
  record = @records.get(described else return false) else return false
  record.outcome == outcome
    and passage.has_word(["declared", "announced", "therefore", "resolution"])
}

// Whether this is about an earlier vote than the one that's being described. It is if it gives that
// question's number, or says nothing new of it.
pub fn Teller.is_recalled(self, agenda: Agenda, announcement: Announcement, sentence: Int) -> Bool {
  reference = announcement.reference
  if agenda.find_open(reference) is not none { return false }

  meant = agenda.questions.find_last_where(question => agenda.matches(question, reference))
  record = @records.get(meant else return false) else return false
  if meant == @described_in(sentence - 1) { return false }

  figures = record.figures.map(((figure, _)) => figure)
  reference?.number is not none or announcement.statements.all(statement => match statement {
    :vote(:outcome(outcome)) => record.outcome == outcome
    :vote(:score(score)) => figures.has(:score(score))
    :vote(:unanimous) => figures.has(:unanimous)
    else => true
  })
}

// A tally or a list of names that has no result beside it may come before the result, or after.
fn Teller.question_of_detail(self, agenda: Agenda, passage: Passage, sentence: Sentence) -> Int? {
  open = agenda.find_open(passage.reference) else agenda.find_numbered(passage.reference)
  current = @current else return open
  if passage.reference is none and current.paragraph == sentence.paragraph {
    return current.question
  }

  if open is none and agenda.matches(agenda.questions[current.question], passage.reference) {
    return current.question
  }

  open
}

// A member who has stood aside from a motion may be standing aside from its amendments too.
pub fn Teller.carry_recusals(edit self, agenda: Agenda) {
  recusals = Map.of(
    @records.values(),
    record => (record.question, record.namings.filter(naming => naming.choice == :no_vote)),
  )
  for question, edit record in @records {
    taken = record.taken else continue
    for recusal in recusals.get(agenda.questions[question].root) else continue {
      is_accounted_for = taken.room.presence(recusal.member) != :present
        or record.namings.any(naming => naming.member == recusal.member and naming.party is none)
      if recusal.sentence < taken.sentence and not is_accounted_for {
        record.earlier_recusals.push(recusal.sentence)
      }
    }
  }
}

// Names that were given to the motion on the floor may be from a paper's vote that follows them.
pub fn Teller.hints_for_paper(self, agenda: Agenda, question: Int, sentence: Int) -> List<Hint> {
  if agenda.questions[question].proposal.paper is none { return [] }

  floor = agenda.questions[question].floor
  record = @records.get(floor) else return []
  record.namings
    .filter(
      naming => floor != question and naming.sentence == sentence - 1 and naming.choice != :no_vote
    )
    .flat_map(naming => hints_about([:member(naming.member)], naming.choice, naming.sentence))
}

pub fn add_fact(edit record: Record, fact: VoteFact, sentence: Int) {
  if not record.sentences.has(sentence) { record.sentences.push(sentence) }
  match fact {
    :outcome(outcome) => {
      if record.outcome is some(earlier) and earlier != outcome {
        record.doubts.push(Flag { problem: :two_tallies, sentence })
      }

      record.outcome = record.outcome else outcome
      record.decided_in = record.decided_in else sentence
    }
    :consent => record.is_by_consent = true
    :score(score) => record.figures.push((:score(score), sentence))
    :counted(choice, count) => {
      record.figures.push((:counted(choice, count), sentence))

      // A tally has no number for those not voting.
      if choice == :no_vote { record.hints.push(Hint { choice, sentence, count }) }
    }
    :unanimous => record.figures.push((:unanimous, sentence))
    :named(choice, subject) => add_names(edit record, choice, subject, sentence)
    :dissent(if_passed) => record.dissents.push((if_passed, sentence))
  }
}

// When a question fails, clerks call either side the dissenters.
pub fn read_dissents(edit record: Record) {
  has_failed = if record.outcome is some(outcome) {
    outcome == :failed
  } else {
    record.figures.any(((figure, _)) => figure is :score(score) and score.first <= score.second)
  }

  for (fact, sentence) in replace(edit record.dissents, []) {
    if has_failed {
      record.doubts.push(Flag { problem: :unclear_voters, sentence })
    } else {
      add_fact(edit record, fact, sentence)
    }
  }

  // What's shown and cited first has to be what the minutes say first.
  record.figures.sort_by(((_, sentence)) => sentence)
  record.namings.sort_by(naming => naming.sentence)
}

fn add_names(edit record: Record, choice: Choice, subject: Subject, sentence: Int) {
  if subject.footing == :unclear {
    return record.doubts.push(Flag { problem: :unclear_voters, sentence })
  }

  is_in_full_list = subject.footing == :labeled
  for who in subject.people {
    match who {
      :member(member) =>
        record.namings.push(Naming(member, choice, sentence, is_in_full_list: is_in_full_list))
      :one_of(members) => record.doubts.push(Flag { problem: :shared_name(members), sentence })
      :stranger(name) => record.doubts.push(Flag { problem: :unknown_name(name), sentence })
      :party(party) if choice != :no_vote =>
        record.namings += party_namings(party, choice, sentence, is_in_full_list)
      :someone | :party(_) => record.hints.push(Hint { choice, sentence, bars_unanimity: true })
      :everyone => record.hints.push(Hint { choice, sentence })
      :outsider => {}
    }
  }
}
