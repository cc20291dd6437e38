// Keeps the reasons to think that a member is away, where the minutes record no absence. The
// doorkeeper holds them as suspicions, and each vote has its own copy in `Record.maybe_away`.
import ../reading/pieces { members_among }
import ../reading/reading { Reading }
import ../reading/statements { Statement }
import ./flags { Problem }
import ./record { Record }
import ./room { Change, Place }

// A member is `off_roll` if any roll has left them out. They're `unlisted` too if they were thought
// to be in the room then, which holds back deduction. They're `out_of_sight` after an underlined
// sentence, a walkout or an absence for one vote.
pub type Reason = off_roll | unlisted | out_of_sight

// The sentences from `first` to `latest` have raised it, and `named_in` is the first of those to
// single the member out. They were at `before` until then.
pub data Suspicion { before: Place, first: Int, latest: Int, named_in: Int? }

pub fn left_off(roll: Int, before: Place) -> Suspicion {
  Suspicion { before, first: roll, latest: roll, named_in: roll }
}

// Whether this news of a member ends a suspicion.
table ends(change: Change, reason: Reason) -> Bool {
  // These say nothing sure of where the member is.
  :maybe_arrived or :unread | _                      => false
  // This is flagged, and so takes the place of the other two. The roll still left them out.
  :maybe_left               | :off_roll              => false
  // `Doorkeeper.call_roll` ends this itself, unless it's what the roll makes an exception of.
  :all_present              | :out_of_sight          => false
  // `Doorkeeper.hear_voters` ends the first if the vote came after the roll. A roll that
  // contradicts the room is only mended by placing the member.
  :voted                    | :off_roll or :unlisted => false
  _                         | _                      => true
}

// For each reason, the suspicions by member.
pub type Suspicions { by_reason: [Map<Int, Suspicion>; 3] = [Map(), Map(), Map()] }

pub fn Suspicions.new() -> Suspicions { Suspicions {} }

pub fn Suspicions.of(self, reason: Reason) -> edit Map<Int, Suspicion> { @by_reason[Int(reason)] }

pub fn Suspicions.end_on(edit self, change: Change, member: Int) {
  for reason in Reason.all {
    if not @of(reason).is_empty() and ends(change, reason) { _ = @of(reason).swap_remove(member) }
  }
}

// Returns the members who are singled out, each with the sentence. Being underlined is cited ahead
// of a roll, and whoever is unlisted is off the roll too.
pub fn Suspicions.suspects(self) -> Map<Int, Int> {
  var suspects = Map<Int, Int>()
  for reason in [Reason.off_roll, Reason.out_of_sight] {
    for member, suspicion in @of(reason) {
      if suspicion.named_in is some(sentence) { suspects[member] = sentence }
    }
  }

  suspects
}

// Why a member may have been away from one vote. If their party's vote passes over them, a note
// cites the `sentence`. One who is `flagged` needs no note, since a flag or a hint already says so.
pub type Ground = sentence(Int) | flagged

// Only the three functions below add to `Record.maybe_away`, and a member's first ground is kept.
fn add_ground(edit record: Record, member: Int, ground: Ground) {
  _ = record.maybe_away.get_or_insert(member, ground)
}

// For each time that the minutes tell of this vote, or of the room during it.
pub fn add_suspects(edit record: Record, suspicions: Suspicions) {
  for member, sentence in suspicions.suspects() {
    add_ground(edit record, member, :sentence(sentence))
  }
}

// For members who first arrive in this sentence. That keeps from them any vote that their party has
// had since the meeting before this one was `adjourned_in`.
pub fn add_latecomers(edit record: Record, members: [Int], sentence: Int, adjourned_in: Int) {
  voted_in = record.taken?.sentence
    else record.namings.last_where(naming => naming.party is not none)?.sentence
  if (voted_in else 0) <= adjourned_in { return }
  for member in members { add_ground(edit record, member, :sentence(sentence)) }
}

// For a vote that has all of its flags and hints. These may say by name that a member was away or
// did something else, as in "with Wu absent due to illness".
pub fn add_flagged(edit record: Record, readings: [Reading]) {
  claim identical(record, Record { ..old record, maybe_away: record.maybe_away })
  claim every member, _ in old record.maybe_away { record.maybe_away.has(member) }
  claim if record.doubts.is_empty() and record.hints.is_empty() {
    identical(record.maybe_away, old record.maybe_away)
  }

  hinted = record.hints.filter_map(
    hint => if hint.choice == :no_vote and hint.among is some([only]) { only } else { none }
  )
  doubted = record.doubts.flat_map(
    doubt => readings[doubt.sentence - 1].statements()
      .flat_map(statement => doubted_by(doubt.problem, statement))
  )
  for member in hinted + doubted { add_ground(edit record, member, :flagged) }
}

fn doubted_by(problem: Problem, statement: Statement) -> List<Int> {
  match (problem, statement) {
    (_, :attendance(:present | :chair, _)) => []
    (:unclear_attendance | :unclear_timing, :attendance(_, people)) => members_among(people)
    (:unclear_voters, :vote(:named(_, subject))) if subject.footing == :unclear =>
      members_among(subject.people)
    (:shared_name(sharers), _) => sharers
    else => []
  }
}
