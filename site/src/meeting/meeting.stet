// Goes through the minutes in order, and returns all that can be reconstructed from them.
import ../correcting/comparison { Counterpart, Uncorrected, overlaps, pair_votes }
import ../correcting/refusals { Refusal, Surroundings, check_tallies, only_sentence }
import ../counting/ballots { Ballot }
import ../reading/business { read_reference }
import ../reading/clock { is_result, movement_times, result_times }
import ../reading/lexicon { Lexicon }
import ../reading/marking { with_stock_names }
import ../reading/name_lists { is_empty_list, join_name_lists }
import ../reading/pieces { Clause, Piece, Who, members_among, party_members, sure_members }
import ../reading/procedures { as_vote_on_request, requests_procedure }
import ../reading/promises { is_modal }
import ../reading/reading { Passage, Reading, read_sentence }
import ../reading/scope { is_for_one_vote, reaches_other_votes }
import ../reading/statements { VoteFact }
import ../reading/subjects { Subject }
import ../reading/unread { may_be_entry, unread_people }
import ../text/corrections { Correction, Meaning, meanings_by_number }
import ../text/phrases { Phrasebook }
import ../text/roster { Member }
import ../text/sentences { Sentence, split_sentences }
import ./agenda { Agenda }
import ./doorkeeper { Doorkeeper, Excusal, Movement }
import ./flags { Flag }
import ./hindsight {
  apply_hindsight, backdate, doubt_changed_room, doubt_early_presence, lists_attendance,
  looks_ahead,
}
import ./party_votes { with_party_votes_settled }
import ./record { Hint, LosingOrder, Record, Taken }
import ./teller { Teller, add_fact, add_hints, hints_about, read_dissents }
import ./timeline { Stamp, with_time_doubts }
import ./votes { Vote, differs_only_by_notes, keeps_contradictions, settle }
import ./written {
  has_room_doubts, is_as_written, is_in_doubt, is_out_of_order, parties_give_way, parties_pass_over,
}

// `refusals` has the sentences whose corrections were refused, by their numbers. `counterparts` has
// one for each vote, unless the minutes were read with no corrections.
pub data Meeting {
  members: List<Member>,
  readings: List<Reading>,
  movements: List<Movement>,
  stamps: List<Stamp>,
  agenda: Agenda,
  votes: List<Vote>,
  withdrawn: List<Int>,
  flags: List<Flag>,
  refusals: Map<Int, Refusal> = Map(),
  counterparts: List<Counterpart>? = none,
}

// Returns what a ballot would have been with no corrections, if that's anything else.
pub fn Meeting.uncorrected(self, vote: Vote, member: Int) -> Uncorrected? {
  claim match @counterparts {
    none => result is none
    some(all) => match all[vote.number - 1].vote {
      none => result == :no_such_vote
      some(other) => if other.reckoning.ballots[member] == vote.reckoning.ballots[member] {
        result is none
      } else {
        result == :ballot(other.reckoning.ballots[member])
      }
    }
  }

  counterparts = try @counterparts
  counterparts[vote.number - 1].difference(vote, member)
}

pub fn Meeting.is_marked(self, vote: Vote, member: Int) -> Bool {
  @uncorrected(vote, member) is not none
}

// Returns the corrected sentences that a ballot or its vote's flags cite, with or without
// corrections.
pub fn Meeting.corrections_behind(self, vote: Vote, member: Int) -> List<Int> {
  counterparts = @counterparts else return []
  var cited = vote.citations(member) + vote.flags.map(flag => flag.sentence)
  if counterparts[vote.number - 1].vote is some(other) {
    cited += other.citations(member) + other.flags.map(flag => flag.sentence)
  }

  Set.of(cited.filter(number => @readings[number - 1].correction is not none)).keys().sorted()
}

pub fn Meeting.sentences(self) -> List<Sentence> { @readings.map(reading => reading.sentence) }

pub fn Meeting.sentence_text(self, number: Int) -> Str { @readings[number - 1].sentence.text }

pub fn Meeting.vote_on(self, question: Int) -> read Vote? {
  @votes.first_where(vote => vote.record.question == question)
}

pub fn Meeting.members_with(self, vote: Vote, ballot: Ballot) -> List<Int> {
  List
    .filled_by(@members.size, member => member)
    .filter(member => vote.reckoning.ballots.get(member) == ballot)
}

type Clerk {
  doorkeeper: Doorkeeper,
  agenda: Agenda = Agenda(),
  teller: Teller = Teller(),
  // The absences noted since the meeting ended. Unless more votes follow, they're that meeting's,
  // and so are the times.
  afterword: List<Hint>? = none,
  stamps: List<Stamp> = [],
  sitting: Int = 0,
  // The sentence that ended the meeting before this one.
  adjourned_in: Int = 0,
  // Someone has asked for a procedure, which only becomes a question if "the request" is voted on.
  has_request: Bool = false,
}
  claim every _, record in @teller.records { has_room_doubts(record) }

// These hold with corrections and without.
spec fn keeps_the_rules(meeting: Meeting, order: LosingOrder) -> Bool {
  every at, vote in meeting.votes {
    vote.number == at + 1
      and is_as_written(vote.reckoning.tally, vote.record, order)
      and parties_give_way(vote.record.namings, vote.room.places)
      and parties_pass_over(vote.record)
      // Nothing is deduced while it's unclear whether some member is in the room.
      and (not vote.room.is_in_question() or is_held_back(vote))
      // Nor in a vote whose time contradicts its written place among arrivals and departures.
      and (not is_out_of_order(meeting.stamps, vote.record.question) or is_held_back(vote))
      // The list under Flags leaves out nothing that's wrong with a vote.
      and every flag in vote.flags { meeting.flags.has(flag) }
  }
}

spec fn is_held_back(vote: Vote) -> Bool {
  is_in_doubt(vote.flags) and every ballot in vote.reckoning.ballots { ballot is not :deduced(_) }
}

pub fn reconstruct(
  minutes: Str,
  members: [Member],
  phrasebook: Phrasebook = Phrasebook(),
  order: LosingOrder = :unsettled,
) -> Meeting {
  claim result.members == members
  claim keeps_the_rules(result, order)

  lexicon = Lexicon(members, phrasebook)
  var clerk = Clerk { doorkeeper: Doorkeeper(members.size) }, readings = List<Reading>()
  sentences = sentences_in(minutes, lexicon)
  for at, sentence in sentences {
    reading = clerk.read(sentence, lexicon, next: sentences.get(at + 1)?.text else "")
    clerk.take_down(reading)
    readings.push(reading)
  }

  conclude(clerk, members, readings, order)
}

// Each vote's counterpart is an uncorrected vote that it overlaps, and whose contradictions it
// still shows. It has none only if each that it overlaps is another's.
spec fn is_compared(meeting: Meeting, uncorrected: Meeting) -> Bool {
  counterparts = meeting.counterparts else return false
  counterparts.size == meeting.votes.size and every at, vote in meeting.votes {
    if counterparts[at].vote is some(other) {
      uncorrected.votes.has(other) and overlaps(vote, other) and keeps_contradictions(vote, other)
    } else {
      every other in uncorrected.votes {
        if overlaps(vote, other) {
          any taken in counterparts { taken.vote == other }
        }
      }
    }
  }
}

// Goes through the same sentences again, and reads each correction in place of its own.
pub fn reread(
  uncorrected: Meeting,
  corrections: [Correction],
  phrasebook: Phrasebook,
  order: LosingOrder,
) -> Meeting {
  claim result.members == uncorrected.members and keeps_the_rules(result, order)
  claim is_compared(result, uncorrected)

  // No sentence changes its words or its number.
  claim result.readings.size == uncorrected.readings.size
  claim every at, reading in result.readings {
    reading.sentence == uncorrected.readings[at].sentence
  }

  // A correction is only ever read in place of the sentence that it was written for.
  claim every at, reading in result.readings {
    if reading.correction is not none and uncorrected.readings[at].correction is none {
      any correction in corrections { correction.anchor.is_on(uncorrected.sentences(), at) }
    }
  }

  meanings = meanings_by_number(corrections, uncorrected.sentences())
  lexicon = Lexicon(uncorrected.members, phrasebook)
  var refusals = Map<Int, Refusal>()
  var clerk = Clerk { doorkeeper: Doorkeeper(uncorrected.members.size) }, readings = List<Reading>()
  for at, earlier in uncorrected.readings {
    invariant readings.size == at and every done, reading in readings {
      reading.sentence == uncorrected.readings[done].sentence
        and (reading.correction is none
          or uncorrected.readings[done].correction is not none
          or meanings.has(done + 1))
    }

    // Only an announcement is read by what came before it.
    original = if earlier.announcement is none {
      earlier
    } else {
      clerk.read(
        earlier.sentence,
        lexicon,
        next: uncorrected.readings.get(at + 1)?.sentence.text else "",
      )
    }

    var corrected: Reading? = none
    if meanings.get(at + 1) is some(meaning) {
      around = clerk.surroundings(earlier, uncorrected.votes)
      corrected = some(
        clerk.read_instead(earlier, original, meaning, around, lexicon, order)
      ) catch refusal {
        refusals[at + 1] = refusal
        none
      }
    }

    reading = corrected else original
    clerk.take_down(reading)
    readings.push(reading)
  }

  var meeting = conclude(clerk, uncorrected.members, readings, order)
  meeting.refusals = refusals
  meeting.compare_with(uncorrected)
  meeting
}

// Keeps in sight whatever the corrections took away.
fn Meeting.compare_with(edit self, uncorrected: Meeting) {
  claim @readings == old @readings and @members == old @members
  claim is_compared(self, uncorrected)
  claim @stamps == old @stamps and @votes.size == old @votes.size
  claim every at, vote in @votes { differs_only_by_notes(vote, old @votes[at]) }
  claim every vote in @votes {
    every flag in vote.flags { @flags.has(flag) }
  }

  partners = pair_votes(self, uncorrected)
  note_all_lifted(edit @votes, partners, uncorrected.votes)

  var removed = List<Flag>()
  for at, vote in uncorrected.votes {
    if partners.has(at) { continue }
    removed.push(Flag {
      problem: :removed_vote,
      sentence: vote.record.decided_in else vote.sentence,
    })
  }

  @flags = gather_flags(@flags, @votes, removed)
  @counterparts =
    partners.map(partner => Counterpart { vote: partner.map(at => uncorrected.votes[at]) })
}

fn note_all_lifted(edit votes: List<Vote>, partners: [Int?], uncorrected: [Vote]) {
  proved require partners.size == votes.size and every partner in partners {
    if partner is some(place) { 0 <= place < uncorrected.size }
  }

  claim votes.size == old votes.size
  claim every at, vote in votes {
    differs_only_by_notes(vote, old votes[at])
      and if partners[at] is some(partner) { keeps_contradictions(vote, uncorrected[partner]) }
  }

  for at, edit vote in votes {
    if partners[at] is some(partner) { vote.note_lifted(uncorrected[partner]) }
  }
}

fn sentences_in(text: Str, lexicon: Lexicon) -> List<Sentence> {
  split_sentences(
    join_name_lists(text, lexicon),
    with_stock_names: words => with_stock_names(words, lexicon),
  )
}

fn conclude(
  take clerk: Clerk,
  members: [Member],
  take readings: List<Reading>,
  order: LosingOrder,
) -> Meeting {
  claim result.members == members and result.readings == old readings
  claim keeps_the_rules(result, order)

  clerk.finish()
  records = clerk.teller.records.values()
  votes = settle_all(records, readings, clerk.stamps, order)
  withdrawn = records.filter(record => record.outcome == :withdrawn).map(record => record.question)
  flags = gather_flags(clerk.doorkeeper.flags, votes, clerk.loose_ends())
  Meeting {
    members,
    readings,
    movements: clerk.doorkeeper.movements,
    stamps: clerk.stamps,
    agenda: clerk.agenda,
    votes,
    withdrawn,
    flags,
  }
}

// Returns each flag once, with the gravest first.
fn gather_flags(on_room: [Flag], votes: [Vote], loose_ends: [Flag]) -> List<Flag> {
  claim every vote in votes {
    every flag in vote.flags { result.has(flag) }
  }

  flags = on_room + votes.flat_map(vote => vote.flags) + loose_ends
  Set.of(flags).keys().sorted_by(flag => (Int(flag.problem.severity), flag.sentence))
}

// A result that the chair says or notes is a record, unless it only recalls a vote that's over.
fn Clerk.read(self, sentence: Sentence, lexicon: Lexicon, next: Str = "") -> Reading {
  claim result.sentence == sentence and result.correction is none

  reading = read_sentence(sentence, lexicon, next: next)
  announcement = reading.announcement else return reading

  is_record = announcement.is_by_chair(@doorkeeper.chair)
    and not @teller.is_recalled(@agenda, announcement, sentence.number)
  if is_record {
    read_sentence(sentence, lexicon, is_from_chair: true, next: next)
  } else {
    reading
  }
}

// `earlier` is the sentence as it's read with no corrections, and `original` is as it's read after
// the others, which may change who has the chair. The tallies of both have to be kept.
fn Clerk.read_instead(
  self,
  earlier: Reading,
  original: Reading,
  meaning: Meaning,
  around: Surroundings,
  lexicon: Lexicon,
  order: LosingOrder,
) -> Reading {
  claim if succeeds { result.sentence == earlier.sentence }

  sentence = earlier.sentence
  text: Text = match meaning {
    :nothing => ""
    :words(words) => only_sentence(sentences_in(words, lexicon))
  }

  var reading = @read(Sentence { ..sentence, text }, lexicon)
  if meaning != :nothing {
    check_tallies(earlier, reading, around, order)
    check_tallies(original, reading, around, order)
  }

  reading.sentence = sentence
  reading.correction = if meaning == :nothing { Meaning.nothing } else { :words(text) }

  // A question that's only known from its result has this as its title, which is a quotation too.
  for edit passage in reading.passages { passage.wording = sentence.text.trim_suffix(".") }
  reading
}

// The rest of a sentence's vote is as the `uncorrected` votes have it, and as it's been read so
// far.
fn Clerk.surroundings(self, original: Reading, uncorrected: [Vote]) -> Surroundings {
  number = original.sentence.number
  var records =
    uncorrected.filter(vote => vote.record.sentences.has(number)).map(vote => vote.record)
  result = records.last()?.outcome
  if not original.statements().any(statement => statement is :vote(:outcome(_)))
      and @teller.described_in(number - 1) is some(question)
      and @teller.records.get(question) is some(record) {
    records.push(record)
  }

  for edit record in records { record.figures.retain(((_, sentence)) => sentence != number) }
  Surroundings { result, records }
}

fn Clerk.take_down(edit self, reading: Reading) {
  for passage in reading.passages {
    on_request = if @has_request { as_vote_on_request(passage) } else { none }
    @has_request = @has_request or requests_procedure(passage.clause)
    @follow(reading, on_request else passage)
  }

  @look_back(reading)
  @note_unread(reading)
  if is_empty_list(reading) { @teller.pass_over(reading.sentence.number) }
}

fn Clerk.follow(edit self, reading: Reading, passage: Passage) {
  number = reading.sentence.number
  has_vote = passage.findings.any(finding => finding.statement is :vote(_))
  if not has_vote
      and passage.reference is not none
      and @agenda.find_open(passage.reference) is not none {
    @teller.move_on()
  }

  is_committees = has_vote and @teller.stays_with_committee(passage, number)
  first_result = passage.findings.find_where(is_result)
  var question: Int? = none
  for place, finding in passage.findings {
    @stamp(none, movement_times(reading, passage, finding), number)
    match finding.statement {
      :attendance(_, people) if passage.is_roll(finding) => @doorkeeper.hear_roll(people, number)
      :attendance(:absent, people) if is_for_one_vote(passage.clause, finding.at) =>
        @doorkeeper.excuse(people, @excusal_in(passage), number)
      :attendance(change, people) => {
        if change == :arrived {
          @doubt_latecomers(people, passage.clause.at(finding.at), number)
        }

        @doorkeeper.note(change, people, number)
      }
      :headcount(presence, count) => @doorkeeper.check_headcount(presence, count, number)
      :adjourned => @adjourn(number)
      :put_aside => @agenda.put_aside(passage.reference)
      :proposed(proposal) | :taken_up(proposal) => {
        _ = @agenda.propose(proposal, number)
        @has_request = false
        @teller.move_on()
      }
      :committee_vote(has_tally) => if not reading.statements()
          .any(statement => statement is :vote(_)) {
        @teller.hear_of_committee(number, has_tally)
      }
      :hearsay(choice, people) => @teller.hear_say(
        @teller.just_described(@agenda, passage, reading.sentence),
        hints_about(people, choice, number),
        @is_promised_for_later(passage.clause, finding.at),
      )
      :remark => {}
      :other_votes(choice, people) => @teller.general += hints_about(people, choice, number)
      :vote(stated) => {
        fact = if is_committees { doubt_for_council(stated) else continue } else { stated }
        if question is none {
          question = @teller.choose_question(edit @agenda, passage, reading.sentence)
        }

        if question is none and is_a_dissent(fact) {
          @teller.doubt_dissent(@agenda, passage, number)
        }

        @note_vote(question else continue, fact, number)
        if place == first_result { @stamp(question, result_times(reading, passage), number) }
      }
    }
  }

  @end_excusals(question, number)
}

// Finds "would abstain" while a motion is undecided, or before the number of one that's to come.
fn Clerk.is_promised_for_later(self, clause: Clause, at: Int) -> Bool {
  if not clause.pieces[..at].any(is_modal) { return false }
  named = read_reference(Clause { pieces: clause.pieces[at..] })
  @agenda.find_open(none) is not none
    or (named?.number is not none and @agenda.find_numbered(named) is none)
}

fn Clerk.stamp(edit self, question: Int?, minutes: [Int], sentence: Int) {
  for minute in minutes {
    @stamps.push(Stamp { question, minute, sentence, sitting: @sitting })
  }
}

fn Clerk.excusal_in(self, passage: Passage) -> Excusal {
  is_for_floor = passage.reference?.number is none and not looks_ahead(passage)
  question = if is_for_floor { @agenda.find_open(passage.reference) } else { none }
  Excusal { reference: passage.reference, question }
}

// An absence for one vote ends with that vote, or when the council moves on without taking it.
// `voted_on` is the question whose vote has just been added to.
fn Clerk.end_excusals(edit self, voted_on: Int?, sentence: Int) {
  for member, excusal in copy @doorkeeper.excusals {
    is_passed_over =
      excusal.question is some(id) and not @agenda.matches(@agenda.questions[id], none)
    is_taken = voted_on is some(id)
      and @teller.records[id].is_counted()
      and @teller.records[id].taken is some(taken)
      and taken.room.places[member] == @doorkeeper.room.places[member]
      and @agenda.matches(@agenda.questions[id], excusal.reference)
    if is_taken or is_passed_over { @doorkeeper.end_excusal(member, sentence) }
  }
}

fn is_a_dissent(fact: VoteFact) -> Bool {
  fact is :dissent(_) and fact is not :dissent(:counted(_, 0))
}

// "Wu recused himself" may be about the council's coming vote, even just after a committee's.
fn doubt_for_council(fact: VoteFact) -> VoteFact? {
  match fact {
    :named(choice, subject) if choice is :abstain | :no_vote =>
      :named(choice, Subject { ..subject, footing: :unclear })
    else => none
  }
}

fn Clerk.adjourn(edit self, sentence: Int) {
  @adjourned_in = sentence
  @doorkeeper.clear_room()
  @agenda.close_all()
  @teller.early_dissents.clear()
  if @afterword is none { (@afterword, @sitting) = ([], @sitting + 1) }
  @teller.move_on()
}

// A member's first arrival keeps from them any vote that their party has had at this meeting. An
// underlined sentence may be the departure that a return follows, but it explains no other arrival.
fn Clerk.doubt_latecomers(edit self, people: [Who], verb: Piece, sentence: Int) {
  is_return = verb.key.starts_with("return") or verb.key.starts_with("rejoin")
  arrivals = sure_members(people).map(
    member => (
      member,
      if is_return { @doorkeeper.room.places[member] } else { @doorkeeper.last_known(member) },
    )
  )
  doubted = @doorkeeper.maybe_away()
  newcomers = arrivals.filter(
    ((member, place)) => place.whereabouts == :unstated and not (is_return and doubted.has(member))
  )
  reasons = Map.of(newcomers, ((member, _)) => (member, sentence))
  for _, edit record in @teller.records {
    doubt_early_presence(edit record, arrivals, sentence)
    voted_in = record.taken?.sentence
      else record.namings.last_where(naming => naming.party is not none)?.sentence
    if (voted_in else 0) > @adjourned_in { record.note_maybe_away(reasons) }
  }
}

fn Clerk.note_vote(edit self, question: Int, fact: VoteFact, sentence: Int) {
  @afterword = none
  awaited = @teller.awaited + @teller.hints_for_paper(@agenda, question, sentence)
  edit record = @teller.records.get_or_insert(question, Record { question })
  was_counted = record.taken is not none and record.is_counted()
  add_fact(edit record, fact, sentence)
  if was_counted {
    if fact is :score(_) | :counted(_, _) | :unanimous {
      doubt_changed_room(edit record, @doorkeeper.room, sentence)
    }
  } else if fact is not :named(_, _) | :dissent(:named(_, _)) {
    record.taken = Taken { sentence, room: @doorkeeper.room }
    record.doubts += @doorkeeper.doubts() + replace(edit @teller.early_dissents, [])
    add_hints(edit record, awaited)
    if @doorkeeper.take_uncounted() is some(hint) { record.hints.push(hint) }
    if @doorkeeper.hidden_chair() is some(hint) {
      room = @doorkeeper.room
      if hint.candidates(room.places.size).any(member => room.presence(member) == :present) {
        record.nameless.push(hint.sentence)
      }

      record.hints.push(hint)
    }
  }

  // A recusal may come long before the vote.
  if fact is not :named(:no_vote, _) { record.note_maybe_away(@doorkeeper.maybe_away()) }

  people = voters_in(fact)
  voters =
    sure_members(people) + party_members(people).filter(member => not record.maybe_away.has(member))
  taken_in = if record.is_counted() { record.taken?.sentence else sentence } else { sentence }
  @doorkeeper.hear_voters(voters, taken_in, sentence)
  backdate(edit record, :voted, voters, sentence)

  if fact is :outcome(_) {
    @agenda.close(question)
    @has_request = false
    decided = @agenda.questions[question]
    if decided.parent is none and decided.proposal.paper is none { @teller.finish_motion() }
  }
}

// Whoever did not vote may not have been there.
fn voters_in(fact: VoteFact) -> List<Who> {
  match fact {
    :named(choice, subject) | :dissent(:named(choice, subject))
      if choice != :no_vote and subject.footing != :unclear => subject.people
    else => []
  }
}

// An underlined sentence also covers a vote in the sentence before it. If it may be the rest of
// that vote's list, so may the next.
fn Clerk.note_unread(edit self, reading: Reading) {
  (people, sentence) = (unread_people(reading), reading.sentence.number)
  members = members_among(people) + party_members(people)
  if members.is_empty() { return }

  @doorkeeper.lose_sight(:unread, members_among(people), sentence, is_by_name: true)
  @doorkeeper.lose_sight(:unread, party_members(people), sentence)
  described = @teller.described_in(sentence - 1)
  for question, edit record in @teller.records {
    if described == question or record.sentences.has(sentence - 1) {
      backdate(edit record, :unread, members, sentence)
      record.note_maybe_away(@doorkeeper.maybe_away())
    }
  }

  if described is not none and may_be_entry(reading) { @teller.stay_on(sentence) }
}

// Events are taken in the order in which they're written. This deals with the sentences that say
// something about the room during a vote that has already been described.
fn Clerk.look_back(edit self, reading: Reading) {
  sentence = reading.sentence.number
  if reading.statements().any(statement => statement is :attendance(:untimed, _)) {
    for _, edit record in @teller.records {
      record.doubts.push(Flag { problem: :unclear_timing, sentence })
    }
  }

  for passage in reading.passages {
    described = @teller.just_described(@agenda, passage, reading.sentence)
    @recall_absences(passage, described, sentence)

    question = described else continue
    if edit @teller.records.get(question) is some(record) {
      apply_hindsight(edit record, reading, passage, @doorkeeper.doubts())
      if lists_attendance(passage) {
        if @doorkeeper.take_uncounted() is some(hint) { record.hints.push(hint) }
        record.note_maybe_away(@doorkeeper.maybe_away())
        @teller.stay_on(sentence)
      }
    }
  }
}

// Deals with an absence from votes that are over. It's a hint on any but the one that's just been
// `described`.
fn Clerk.recall_absences(edit self, passage: Passage, described: Int?, sentence: Int) {
  numbered = @agenda.find_numbered(passage.reference)
  for finding in passage.findings {
    :attendance(:absent | :maybe_left, people) = finding.statement else continue
    if passage.clause.at(finding.at).cue() != :absent { continue }

    hints = hints_about(people, :no_vote, sentence)
    if edit @afterword is some(afterword) { afterword.extend(hints) }
    if looks_ahead(passage) { continue }

    is_about_all = reaches_other_votes(passage.clause, finding.at)
    is_for_one = is_for_one_vote(passage.clause, finding.at)
    meant = numbered
      else if is_for_one { described else @teller.last_decided(@agenda, passage) } else { none }
    for question, edit record in @teller.records {
      if not record.is_counted() { continue }
      if is_about_all or (meant == question and described != question) {
        add_hints(edit record, hints)
      }

      if is_for_one and meant == question {
        for member in sure_members(people) { @doorkeeper.end_excusal(member, sentence) }
      }
    }
  }
}

// Adds to each record what could only be known once all the minutes were read.
fn Clerk.finish(edit self) {
  general = @teller.general + (@afterword else [])
  for _, edit record in @teller.records {
    read_dissents(edit record)
    add_hints(edit record, general)
  }

  for edit stamp in @stamps {
    if @afterword is not none and stamp.sitting == @sitting { stamp.sitting -= 1 }
  }

  @teller.doubt_strays(@agenda)
  @teller.carry_recusals(@agenda)
}

fn settle_all(
  records: [Record],
  readings: [Reading],
  stamps: [Stamp],
  order: LosingOrder,
) -> List<Vote> {
  proved require every record in records { has_room_doubts(record) }
  claim every at, vote in result {
    vote.number == at + 1 and is_as_written(vote.reckoning.tally, vote.record, order)
  }

  claim every vote in result {
    if vote.room.is_in_question() { is_in_doubt(vote.flags) }
  }

  claim every vote in result {
    if is_out_of_order(stamps, vote.record.question) { is_in_doubt(vote.flags) }
  }

  claim every vote in result {
    parties_give_way(vote.record.namings, vote.room.places) and parties_pass_over(vote.record)
  }

  var votes = List<Vote>()
  for record in records.sorted_by(record => record.taken?.sentence else 0) {
    taken = record.taken else continue
    if record.outcome == :withdrawn and record.figures.is_empty() { continue }
    complete = with_party_votes_settled(with_time_doubts(record, stamps), taken.room, readings)
    votes.push(settle(votes.size + 1, complete, taken, order))
  }

  votes
}

fn Clerk.loose_ends(self) -> List<Flag> {
  var flags = List<Flag>()
  for id, question in @agenda.questions {
    sentence = question.sentence
    if question.proposal.kind == :amendment and question.parent is none {
      flags.push(Flag { problem: :no_motion, sentence })
    }

    if @teller.records.get(id)?.taken is none { flags.push(Flag { problem: :no_result, sentence }) }
  }

  flags
}
