// Follows the statements of each sentence, and passes them to the doorkeeper, the agenda and the
// teller.
import ../reading/business { read_reference }
import ../reading/clock { is_result, movement_times, result_times }
import ../reading/lexicon { Lexicon }
import ../reading/name_lists { is_empty_list }
import ../reading/pieces { Clause, Piece, Who, members_among, party_members, sure_members }
import ../reading/procedures { as_vote_on_request, requests_procedure }
import ../reading/reading { Passage, Reading, read_sentence }
import ../reading/scope { is_for_one_vote, reaches_other_votes }
import ../reading/statements { VoteFact }
import ../reading/subjects { Subject }
import ../reading/unread { may_be_entry }
import ../reading/words { is_modal }
import ../text/sentences { Sentence }
import ./agenda { Agenda }
import ./away { add_latecomers, add_suspects }
import ./doorkeeper { Doorkeeper, Excusal }
import ./flags { Flag }
import ./hindsight {
  apply_hindsight, backdate, doubt_changed_room, doubt_early_presence, lists_attendance,
  looks_ahead,
}
import ./record { Hint, Record, Taken }
import ./teller { Teller, add_fact, hints_about, read_dissents }
import ./timeline { Stamp }
import ./written { has_room_doubts }

pub type Clerk {
  pub readonly doorkeeper: Doorkeeper,
  pub readonly agenda: Agenda = Agenda(),
  pub readonly teller: Teller = Teller(),
  // The absences noted since the meeting ended. Unless more votes follow, they're that meeting's,
  // and so are the times.
  afterword: List<Hint>? = none,
  pub readonly stamps: List<Stamp> = [],
  sitting: Int = 0,
  // The sentence that ended the meeting before this one.
  adjourned_in: Int = 0,
  // Someone has asked for a procedure, which only becomes a question if "the request" is voted on.
  has_request: Bool = false,
}
  claim every _, record in @teller.records { has_room_doubts(record) }

pub fn Clerk.new(member_count: Size) -> Clerk { Clerk { doorkeeper: Doorkeeper(member_count) } }

// A result that the chair says or notes is a record, unless it only recalls a vote that's over.
pub fn Clerk.read(self, sentence: Sentence, lexicon: Lexicon, next: Str = "") -> Reading {
  claim result.sentence == sentence and result.correction is none

  reading = read_sentence(sentence, lexicon, next: next)
  announcement = reading.announcement else return reading

  is_record = announcement.is_by_chair(@doorkeeper.chair)
    and not @teller.is_recalled(@agenda, announcement, sentence.number)
  if is_record {
    read_sentence(sentence, lexicon, is_from_chair: true, next: next)
  } else {
    reading
  }
}

pub fn Clerk.take_down(edit self, reading: Reading) {
  for passage in reading.passages {
    on_request = if @has_request { as_vote_on_request(passage) } else { none }
    @has_request = @has_request or requests_procedure(passage.clause)
    @follow(reading, on_request else passage)
  }

  @look_back(reading)
  @note_unread(reading)
  if is_empty_list(reading) { @teller.pass_over(reading.sentence.number) }
}

fn Clerk.follow(edit self, reading: Reading, passage: Passage) {
  number = reading.sentence.number
  has_vote = passage.findings.any(finding => finding.statement is :vote(_))
  if not has_vote
      and passage.reference is not none
      and @agenda.find_open(passage.reference) is not none {
    @teller.move_on()
  }

  is_committees = has_vote and @teller.stays_with_committee(passage, number)
  first_result = passage.findings.find_where(is_result)
  var question: Int? = none
  for place, finding in passage.findings {
    @stamp(none, movement_times(reading, passage, finding), number)
    match finding.statement {
      :attendance(_, people) if passage.is_roll(finding) => @doorkeeper.hear_roll(people, number)
      :attendance(:absent, people) if is_for_one_vote(passage.clause, finding.at) =>
        @doorkeeper.excuse(people, @excusal_in(passage), number)
      :attendance(change, people) => {
        if change == :arrived {
          @doubt_latecomers(people, passage.clause.at(finding.at), number)
        }

        @doorkeeper.note(change, people, number)
      }
      :headcount(presence, count) => @doorkeeper.check_headcount(presence, count, number)
      :adjourned => @adjourn(number)
      :put_aside => @agenda.put_aside(passage.reference)
      :proposed(proposal) | :taken_up(proposal) => {
        _ = @agenda.propose(proposal, number)
        @has_request = false
        @teller.move_on()
      }
      :committee_vote(has_tally) => if not reading.statements()
          .any(statement => statement is :vote(_)) {
        @teller.hear_of_committee(number, has_tally)
      }
      :hearsay(choice, people) => @teller.hear_say(
        @teller.just_described(@agenda, passage, reading.sentence),
        hints_about(people, choice, number),
        @is_promised_for_later(passage.clause, finding.at),
      )
      :remark => {}
      :other_votes(choice, people) => @teller.general += hints_about(people, choice, number)
      :vote(stated) => {
        fact = if is_committees { doubt_for_council(stated) else continue } else { stated }
        if question is none {
          question = @teller.choose_question(edit @agenda, passage, reading.sentence)
        }

        if question is none and is_a_dissent(fact) {
          @teller.doubt_dissent(@agenda, passage, number)
        }

        @note_vote(question else continue, fact, number)
        if place == first_result { @stamp(question, result_times(reading, passage), number) }
      }
    }
  }

  @end_excusals(question, number)
}

// Finds "would abstain" while a motion is undecided, or before the number of one that's to come.
fn Clerk.is_promised_for_later(self, clause: Clause, at: Int) -> Bool {
  if not clause.pieces[..at].any(is_modal) { return false }
  named = read_reference(Clause { pieces: clause.pieces[at..] })
  @agenda.find_open(none) is not none
    or (named?.number is not none and @agenda.find_numbered(named) is none)
}

fn Clerk.stamp(edit self, question: Int?, minutes: [Int], sentence: Int) {
  for minute in minutes {
    @stamps.push(Stamp { question, minute, sentence, sitting: @sitting })
  }
}

fn Clerk.excusal_in(self, passage: Passage) -> Excusal {
  is_for_floor = passage.reference?.number is none and not looks_ahead(passage)
  question = if is_for_floor { @agenda.find_open(passage.reference) } else { none }
  Excusal { reference: passage.reference, question }
}

// An absence for one vote ends with that vote, or when the council moves on without taking it.
// `voted_on` is the question whose vote has just been added to.
fn Clerk.end_excusals(edit self, voted_on: Int?, sentence: Int) {
  for member, excusal in copy @doorkeeper.excusals {
    is_passed_over =
      excusal.question is some(id) and not @agenda.matches(@agenda.questions[id], none)
    is_taken = voted_on is some(id)
      and @teller.records[id].is_counted()
      and @teller.records[id].taken is some(taken)
      and taken.room.places[member] == @doorkeeper.room.places[member]
      and @agenda.matches(@agenda.questions[id], excusal.reference)
    if is_taken or is_passed_over { @doorkeeper.end_excusal(member, sentence) }
  }
}

fn is_a_dissent(fact: VoteFact) -> Bool {
  fact is :dissent(_) and fact is not :dissent(:counted(_, 0))
}

// "Wu recused himself" may be about the council's coming vote, even just after a committee's.
fn doubt_for_council(fact: VoteFact) -> VoteFact? {
  match fact {
    :named(choice, subject) if choice is :abstain | :no_vote =>
      :named(choice, Subject { ..subject, footing: :unclear })
    else => none
  }
}

fn Clerk.adjourn(edit self, sentence: Int) {
  @adjourned_in = sentence
  @doorkeeper.clear_room()
  @agenda.close_all()
  @teller.early_dissents.clear()
  if @afterword is none { (@afterword, @sitting) = ([], @sitting + 1) }
  @teller.move_on()
}

// An underlined sentence may be the departure that a return follows, but it explains no other
// arrival.
fn Clerk.doubt_latecomers(edit self, people: [Who], verb: Piece, sentence: Int) {
  is_return = verb.key.starts_with("return") or verb.key.starts_with("rejoin")
  arrivals = sure_members(people).map(
    member => (
      member,
      if is_return { @doorkeeper.room.places[member] } else { @doorkeeper.last_known(member) },
    )
  )
  suspects = @doorkeeper.suspicions.suspects()
  latecomers = arrivals
    .filter(
      ((member, place)) => place.whereabouts == :unstated
        and not (is_return and suspects.has(member))
    )
    .map(((member, _)) => member)
  for _, edit record in @teller.records {
    doubt_early_presence(edit record, arrivals, sentence)
    add_latecomers(edit record, latecomers, sentence, @adjourned_in)
  }
}

// A vote is taken at its result or its first figure. Names may come long before that.
fn Clerk.note_vote(edit self, question: Int, fact: VoteFact, sentence: Int) {
  @afterword = none
  edit record = @teller.records.get_or_insert(question, Record { question })
  was_counted = record.taken is not none and record.is_counted()
  add_fact(edit record, fact, sentence)
  if was_counted {
    if fact is :score(_) | :counted(_, _) | :unanimous {
      doubt_changed_room(edit record, @doorkeeper.room, sentence)
    }
  } else if fact is not :named(_, _) | :dissent(:named(_, _)) {
    @take_room(question, sentence)
    @gather_hints(question, sentence)
  }

  @place_voters(question, fact, sentence)
  if fact is :outcome(_) { @close_question(question) }
}

// The vote gets the room as it is now, with whatever makes that doubtful.
fn Clerk.take_room(edit self, question: Int, sentence: Int) {
  edit record = @teller.records[question]
  record.taken = Taken { sentence, room: @doorkeeper.room }
  record.doubts += @doorkeeper.doubts() + replace(edit @teller.early_dissents, [])
}

// Gives the vote the hints that were waiting for one to be taken.
fn Clerk.gather_hints(edit self, question: Int, sentence: Int) {
  awaited = @teller.awaited + @teller.hints_for_paper(@agenda, question, sentence)
  edit record = @teller.records[question]
  record.hints.extend(awaited)
  if @doorkeeper.take_uncounted() is some(hint) { record.hints.push(hint) }
  if @doorkeeper.hidden_chair() is some(hint) { record.hints.push(hint) }
}

// Whoever is named as voting was in the room for that vote, and so were the members of a party that
// voted, apart from those who may be away.
fn Clerk.place_voters(edit self, question: Int, fact: VoteFact, sentence: Int) {
  edit record = @teller.records[question]

  // A recusal may come long before the vote.
  if fact is not :named(:no_vote, _) { add_suspects(edit record, @doorkeeper.suspicions) }

  people = voters_in(fact)
  voters =
    sure_members(people) + party_members(people).filter(member => not record.maybe_away.has(member))
  taken_in = if record.is_counted() { record.taken?.sentence else sentence } else { sentence }
  @doorkeeper.hear_voters(voters, taken_in, sentence)
  backdate(edit record, :voted, voters, sentence)
}

fn Clerk.close_question(edit self, question: Int) {
  @agenda.close(question)
  @has_request = false
  decided = @agenda.questions[question]
  if decided.parent is none and decided.proposal.paper is none { @teller.finish_motion() }
}

// Whoever did not vote may not have been there.
fn voters_in(fact: VoteFact) -> List<Who> {
  match fact {
    :named(choice, subject) | :dissent(:named(choice, subject))
      if choice != :no_vote and subject.footing != :unclear => subject.people
    else => []
  }
}

// An underlined sentence also covers a vote in the sentence before it. If it may be the rest of
// that vote's list, so may the next.
fn Clerk.note_unread(edit self, reading: Reading) {
  (people, sentence) = (reading.unread_people, reading.sentence.number)
  members = members_among(people) + party_members(people)
  if members.is_empty() { return }

  @doorkeeper.lose_sight(:unread, members_among(people), sentence, is_by_name: true)
  @doorkeeper.lose_sight(:unread, party_members(people), sentence)
  described = @teller.described_in(sentence - 1)
  for question, edit record in @teller.records {
    if described == question or record.sentences.has(sentence - 1) {
      backdate(edit record, :unread, members, sentence)
      add_suspects(edit record, @doorkeeper.suspicions)
    }
  }

  if described is not none and may_be_entry(reading) { @teller.stay_on(sentence) }
}

// Events are taken in the order in which they're written. This deals with the sentences that say
// something about the room during a vote that has already been described.
fn Clerk.look_back(edit self, reading: Reading) {
  sentence = reading.sentence.number
  if reading.statements().any(statement => statement is :attendance(:untimed, _)) {
    for _, edit record in @teller.records {
      record.doubts.push(Flag { problem: :unclear_timing, sentence })
    }
  }

  for passage in reading.passages {
    described = @teller.just_described(@agenda, passage, reading.sentence)
    @recall_absences(passage, described, sentence)

    question = described else continue
    if edit @teller.records.get(question) is some(record) {
      apply_hindsight(edit record, reading, passage, @doorkeeper.doubts())
      if lists_attendance(passage) {
        if @doorkeeper.take_uncounted() is some(hint) { record.hints.push(hint) }
        add_suspects(edit record, @doorkeeper.suspicions)
        @teller.stay_on(sentence)
      }
    }
  }
}

// Deals with an absence from votes that are over. It's a hint on any but the one that's just been
// `described`.
fn Clerk.recall_absences(edit self, passage: Passage, described: Int?, sentence: Int) {
  numbered = @agenda.find_numbered(passage.reference)
  for finding in passage.findings {
    :attendance(:absent | :maybe_left, people) = finding.statement else continue
    if passage.clause.at(finding.at).cue() != :absent { continue }

    hints = hints_about(people, :no_vote, sentence)
    if edit @afterword is some(afterword) { afterword.extend(hints) }
    if looks_ahead(passage) { continue }

    is_about_all = reaches_other_votes(passage.clause, finding.at)
    is_for_one = is_for_one_vote(passage.clause, finding.at)
    meant = numbered
      else if is_for_one { described else @teller.last_decided(@agenda, passage) } else { none }
    for question, edit record in @teller.records {
      if not record.is_counted() { continue }
      if is_about_all or (meant == question and described != question) {
        record.hints.extend(hints)
      }

      if is_for_one and meant == question {
        for member in sure_members(people) { @doorkeeper.end_excusal(member, sentence) }
      }
    }
  }
}

// Adds to each record what could only be known once all the minutes were read.
pub fn Clerk.finish(edit self) {
  general = @teller.general + (@afterword else [])
  for _, edit record in @teller.records {
    read_dissents(edit record)
    record.hints.extend(general)
  }

  for edit stamp in @stamps {
    if @afterword is not none and stamp.sitting == @sitting { stamp.sitting -= 1 }
  }

  @teller.doubt_strays(@agenda)
  @teller.carry_recusals(@agenda)
}
