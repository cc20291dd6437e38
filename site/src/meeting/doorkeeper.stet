// Applies what's read about attendance to the room, and remembers what makes the room doubtful.
import ../counting/evidence { Presence }
import ../reading/pieces { Who, members_among, sure_members }
import ./agenda { Reference }
import ./away { Suspicion, Suspicions, left_off }
import ./flags { Flag, Problem }
import ./record { Hint }
import ./room { Change, Place, Room, uncertain }
import ./written { is_in_doubt }

pub data Movement { member: Int, change: Change, sentence: Int }

// `sentence` says that one of the `candidates` chairs without a vote.
type SilentChair { candidates: List<Int>, sentence: Int }

// An absence for one vote. `reference` is the question that its sentence names, and `question` is
// the one that was on the floor, if it's that one's vote that's meant.
pub data Excusal { reference: Reference?, question: Int? }

pub type Doorkeeper {
  pub readonly room: Room,
  pub readonly movements: List<Movement> = [],
  pub readonly flags: List<Flag> = [],
  // The member in the chair, if they were named.
  pub readonly chair: Int? = none,
  pub readonly excusals: Map<Int, Excusal> = Map(),
  // A silent chair who is out of sight stays in the chair until they're relieved.
  pub readonly suspicions: Suspicions = Suspicions(),
  // An unknown name could be any member misspelled, and a wrong headcount could hide anyone's
  // coming or going. So these last until the meeting ends.
  lasting_doubts: List<Flag> = [],
  silent_chair: SilentChair? = none,
  // A headcount or a roll may have some of the unconfirmed out, which no tally may then overrule.
  uncounted: Hint? = none,
}
  // A member's whereabouts are never in question without a flag that says why.
  claim every place in @room.places {
    if place.whereabouts == :in_question {
      any flag in @flags {
        place.sentence == flag.sentence and flag.problem is :unclear_attendance | :shared_name(_)
      }
    }
  }
  // An absence is no doubt for a roll call to end.
  claim every member, place in @room.places {
    if place.whereabouts == :outside { not @suspicions.of(:out_of_sight).has(member) }
  }

pub fn Doorkeeper.new(member_count: Size) -> Doorkeeper { Doorkeeper { room: Room(member_count) } }

pub fn Doorkeeper.note(edit self, change: Change, people: [Who], sentence: Int) {
  // Whoever is said to be absent, or to have left, is out of the room.
  claim every member, place in @room.places {
    if change is :absent | :left and people.has(:member(member)) { place.whereabouts == :outside }
  }

  everyone = List.filled_by(@room.places.size, member => member)
  if change is :chair | :silent_chair {
    candidates = candidates_among(people, everyone)
    is_same = candidates is [only] and @room.places[only].whereabouts == :chairing
    @chair = if candidates is [only] { only } else { none }
    if @chair is some(member) { _ = @suspicions.of(:out_of_sight).swap_remove(member) }

    // "Lin, presiding" is the same chair as before, and "the Speaker, presiding" may be.
    if change == :chair and is_same { return }
    @relieve_chair()
    if change == :silent_chair {
      @silent_chair = SilentChair { candidates, sentence }
    } else if candidates.size <= 1 {
      @silent_chair = none
    }
  }

  for who in people {
    match who {
      :member(member) => @move(change, [member], sentence)
      :everyone if change == :all_present => @call_roll(everyone, sentence, sentence)
      :everyone if change == :others_present => @call_roll(everyone, sentence - 1, sentence)
      :everyone => if change == :not_all_present
          and everyone.all(member => @last_known(member).whereabouts.presence == :present) {
        @lose_sight(:maybe_left, everyone, sentence)
      }
      :one_of(members) => @move(uncertain(change), members, sentence, :shared_name(members))
      :someone if change == :arrived => @move(:maybe_arrived, everyone, sentence)
      :someone => if change is :left | :absent { @lose_sight(:maybe_left, everyone, sentence) }
      :stranger(name) => @doubt(Flag { problem: :unknown_name(name), sentence })
      :outsider | :party(_) => {}
    }
  }

  // "Lin, Chen and Wu were present" is a roll too.
  if change == :present and sure_members(people).size > 1 { @note_off_roll(sentence) }
}

fn Doorkeeper.note_off_roll(edit self, sentence: Int) {
  for member, place in @room.places {
    if place.whereabouts == :unstated {
      _ = @suspicions.of(:off_roll).get_or_insert(member, left_off(sentence, place))
    }
  }
}

fn Doorkeeper.relieve_chair(edit self) {
  @room.relieve_chair()
  for member, suspicion in copy @suspicions.of(:out_of_sight) {
    @move(:unread, [member], suspicion.first)
  }
}

// Casts a doubt that a roll call would end. It doesn't lighten a graver one.
pub fn Doorkeeper.lose_sight(
  edit self,
  change: Change,
  members: [Int],
  sentence: Int,
  is_by_name: Bool = false,
) {
  proved require change is :unread | :maybe_left
  claim @room.places.size == old @room.places.size

  // It marks nobody absent, and whoever is absent stays so.
  claim every member, place in @room.places {
    (place.whereabouts == :outside) == (old @room.places[member].whereabouts == :outside)
  }

  // Nobody whom an underlined sentence names is still known to be in the room with a vote.
  claim every member in members { @room.places[member].whereabouts != :inside }

  named_in = if is_by_name { some(sentence) } else { none }
  for member in members {
    before = copy @room.places[member]
    earlier = copy @suspicions.of(:out_of_sight).get(member)
    @move(change, [member], sentence)
    if earlier is some(suspicion) {
      @suspicions.of(:out_of_sight)[member] = Suspicion {
        ..suspicion,
        latest: sentence,
        named_in: suspicion.named_in else named_in,
      }
    } else if before.whereabouts is not :outside | :in_question {
      @suspicions.of(:out_of_sight)[member] = Suspicion {
        before,
        first: sentence,
        latest: sentence,
        named_in,
      }
    }
  }
}

// A doubt from the sentence `since` on isn't ended, since those members are the roll's exceptions,
// or the ones that "all other members" are other than.
fn Doorkeeper.call_roll(edit self, everyone: [Int], since: Int, sentence: Int) {
  // A member who is recorded as absent stays absent.
  claim every member, place in old @room.places {
    if place.whereabouts == :outside { @room.places[member] == place }
  }

  @move(:all_present, everyone, sentence)
  for member in everyone {
    suspicion = copy @suspicions.of(:out_of_sight).get(member) else continue
    if suspicion.latest >= since {
      @move(:unread, [member], suspicion.latest)
      continue
    }

    @move(:present, [member], sentence)
    if suspicion.before.whereabouts == :chairing
        and @silent_chair is some(chair)
        and chair.candidates == [member] {
      @room.apply(:silent_chair, member, chair.sentence)
    }
  }
}

// Takes an absence for one vote. Whoever was out already stays out after it.
pub fn Doorkeeper.excuse(edit self, people: [Who], excusal: Excusal, sentence: Int) {
  excused = sure_members(people)
    .filter(member => @room.presence(member) != :absent or @excusals.has(member))
  @note(:absent, people, sentence)
  for member in excused { @excusals[member] = excusal }
}

// The vote that a member was excused from is over by this sentence. Their place still cites the
// absence.
pub fn Doorkeeper.end_excusal(edit self, member: Int, sentence: Int) {
  before = copy @room.places[member]
  if @excusals.swap_remove(member) is none or before.whereabouts != :outside { return }

  first = before.sentence else panic("an absence has a sentence")
  @move(:absence_ended, [member], first)
  @suspicions.of(:out_of_sight)[member] = Suspicion {
    before,
    first,
    latest: sentence,
    named_in: first,
  }
}

// Takes those who are named as voting in the vote that was taken in sentence `taken_in`. That says
// nothing against a doubt that arose later.
pub fn Doorkeeper.hear_voters(edit self, voters: [Int], taken_in: Int, sentence: Int) {
  seen = voters.filter(
    member => @suspicions.of(:out_of_sight).get(member) is some(suspicion)
      and suspicion.latest < taken_in
      and @room.places[member].whereabouts != :in_question
  )
  @move(:voted, seen, sentence)
  @suspicions.of(:off_roll)
    .retain((member, suspicion) => suspicion.latest >= taken_in or not voters.has(member))
}

// Returns where the minutes last put a member, whatever underlined sentences have come since.
pub fn Doorkeeper.last_known(self, member: Int) -> Place {
  place = @room.places[member]
  if place.whereabouts == :unconfirmed
      and @suspicions.of(:out_of_sight).get(member) is some(suspicion) {
    suspicion.before
  } else {
    place
  }
}

// Takes a list that follows "Present:". Whoever was absent only a line before is on one of the two
// lists by mistake.
pub fn Doorkeeper.hear_roll(edit self, people: [Who], sentence: Int) {
  listed_twice = people.filter(who => who is :member(member) and @was_just_absent(member, sentence))
  is_fresh = @is_fresh_roll(people)
  @note(:present, people, sentence)
  @note(:maybe_left, listed_twice, sentence)
  if not sure_members(people).is_empty() { @note_off_roll(sentence) }
  if is_fresh { @note_unlisted(people, sentence) }
}

fn Doorkeeper.was_just_absent(self, member: Int, sentence: Int) -> Bool {
  last = @movements.last_where(movement => movement.member == member) else return false
  last.change == :absent and sentence - last.sentence <= 1
}

// A list that has someone who was already inside is a fresh roll, so the rest may have gone.
fn Doorkeeper.is_fresh_roll(self, people: [Who]) -> Bool {
  sure_members(people).any(
    member => @last_known(member).whereabouts == :inside
      and not @suspicions.of(:unlisted).has(member)
  )
}

// They aren't flagged yet, since the next line may well account for them.
fn Doorkeeper.note_unlisted(edit self, people: [Who], sentence: Int) {
  var unconfirmed = List<Int>()
  for member, place in @room.places {
    if people.has(:member(member)) { continue }
    if place.whereabouts is :inside | :unconfirmed {
      @suspicions.of(:off_roll)[member] = left_off(sentence, place)
    }

    if place.whereabouts == :inside {
      @suspicions.of(:unlisted)[member] = left_off(sentence, place)
    }

    if place.whereabouts == :unconfirmed { unconfirmed.push(member) }
  }

  if not unconfirmed.is_empty() {
    @uncounted = Hint {
      choice: :no_vote,
      sentence,
      count: u16(unconfirmed.size),
      among: unconfirmed,
    }
  }
}

// "The Speaker" could be anyone, but in "Lin, the Speaker" it's Lin.
fn candidates_among(people: [Who], everyone: [Int]) -> List<Int> {
  named = members_among(people)
  if named.is_empty() and people.has(:someone) { everyone } else { named }
}

// `problem` is flagged if the change leaves anyone's whereabouts in question.
fn Doorkeeper.move(
  edit self,
  change: Change,
  members: [Int],
  sentence: Int,
  problem: Problem = :unclear_attendance,
) {
  proved require problem is :unclear_attendance | :shared_name(_)

  for member in members {
    @suspicions.end_on(change, member)
    if change is :absent | :left { _ = @excusals.swap_remove(member) }

    before = copy @room.places[member]
    @room.apply(change, member, sentence)
    if @room.places[member] == before { continue }

    @uncounted = none
    @movements.push(Movement { member, change, sentence })
    flag = Flag { problem, sentence }
    if @room.places[member].whereabouts == :in_question and not @flags.has(flag) {
      @flags.push(flag)
    }
  }
}

fn Doorkeeper.doubt(edit self, flag: Flag) {
  @flags.push(flag)
  @lasting_doubts.push(flag)
}

pub fn Doorkeeper.check_headcount(edit self, presence: Presence, stated: Int, sentence: Int) {
  if not @room.allows_headcount(presence, stated) {
    @doubt(Flag { problem: :headcount(presence, stated, @room.count(presence)), sentence })
  } else if @room.places.any(place => place.whereabouts == :unconfirmed) {
    count = if presence == :absent { stated } else { @room.places.size - stated }
    @uncounted = Hint { choice: :no_vote, sentence, count: u16(count) }
  }
}

// The hint is for one vote, since they may come back unnoticed too.
pub fn Doorkeeper.take_uncounted(edit self) -> Hint? { @uncounted.take() }

// Returns the reasons that the room can't be trusted just now.
pub fn Doorkeeper.doubts(self) -> List<Flag> {
  claim if @room.is_in_question() { is_in_doubt(result) }

  unsettled = @room.places.filter(place => place.whereabouts == :in_question)
  @lasting_doubts
    + @flags.filter(flag => unsettled.any(place => place.sentence == flag.sentence))
    + @suspicions.of(:unlisted)
      .map((_, suspicion) => Flag { problem: :unclear_attendance, sentence: suspicion.first })
}

// Tells of a chair who doesn't vote, if the room may have them as a voter. They may have no clear
// name, or have gone out and come back.
pub fn Doorkeeper.hidden_chair(self) -> Hint? {
  chair = try @silent_chair
  may_be_voter =
    chair.candidates.any(member => @room.places[member].whereabouts is :inside | :unconfirmed)
  if not may_be_voter { return none }

  among = chair.candidates.filter(member => @room.presence(member) != :absent)
  bars_unanimity = among.any(member => @room.presence(member) == :present)
  Hint { choice: :no_vote, sentence: chair.sentence, among, bars_unanimity }
}

pub fn Doorkeeper.clear_room(edit self) {
  @room = Room(@room.places.size)
  @lasting_doubts.clear()
  (@chair, @silent_chair) = (none, none)
  @suspicions = Suspicions()
  @excusals.clear()
  @uncounted = none
}
