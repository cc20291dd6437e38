// Applies what's read about attendance to the room, and remembers what makes the room doubtful.
import ../counting/evidence { Presence }
import ../reading/pieces { Who }
import ./flags { Flag, Problem }
import ./record { Hint }
import ./room { Change, Room, uncertain }
import ./written { is_in_doubt }

pub data Movement { member: Int, change: Change, sentence: Int }

// `sentence` says that one of the `candidates` chairs without a vote.
type SilentChair { candidates: List<Int>, sentence: Int }

pub type Doorkeeper {
  pub readonly room: Room,
  pub readonly movements: List<Movement> = [],
  pub readonly flags: List<Flag> = [],
  // An unknown name could be any member misspelled, and a wrong headcount could hide anyone's
  // coming or going. So these last until the meeting ends.
  lasting_doubts: List<Flag> = [],
  silent_chair: SilentChair? = none,
  // The members whom a later roll left out, each with that roll's sentence.
  unlisted: Map<Int, Int> = Map(),
}
  // A member's whereabouts are never in question without a flag that says why.
  claim every place in @room.places {
    if place.whereabouts == :in_question {
      any flag in @flags {
        place.sentence == flag.sentence and flag.problem is :unclear_attendance | :shared_name(_)
      }
    }
  }

pub fn Doorkeeper.new(member_count: Size) -> Doorkeeper { Doorkeeper { room: Room(member_count) } }

pub fn Doorkeeper.note(edit self, change: Change, people: [Who], sentence: Int) {
  // Whoever is said to be absent, or to have left, is out of the room.
  claim every member, place in @room.places {
    if change is :absent | :left and people.has(:member(member)) { place.whereabouts == :outside }
  }

  everyone = List.filled_by(@room.places.size, member => member)
  if change is :chair | :silent_chair {
    candidates = candidates_among(people, everyone)
    is_same = candidates is [only] and @room.places[only].whereabouts == :chairing

    // "Lin, presiding" is the same chair as before, and "the Speaker, presiding" may be.
    if change == :chair and is_same { return }
    @room.relieve_chair()
    if change == :silent_chair {
      @silent_chair = SilentChair { candidates, sentence }
    } else if candidates.size <= 1 {
      @silent_chair = none
    }
  }

  for who in people {
    match who {
      :member(member) => @move(change, [member], sentence)
      :everyone if change == :all_present => @move(change, everyone, sentence)
      :everyone => if change == :not_all_present and @room.count(:present) == everyone.size {
        @move(:maybe_left, everyone, sentence)
      }
      :one_of(members) => @move(uncertain(change), members, sentence, :shared_name(members))
      :someone => if change is :arrived | :left | :absent {
        @move(uncertain(change), everyone, sentence)
      }
      :stranger(name) => @doubt(Flag { problem: :unknown_name(name), sentence })
      :outsider => {}
    }
  }
}

// Takes a list that follows "Present:". Whoever was absent only a line before is on one of the two
// lists by mistake.
pub fn Doorkeeper.hear_roll(edit self, people: [Who], sentence: Int) {
  listed_twice = people.filter(who => who is :member(member) and @was_just_absent(member, sentence))
  @note_unlisted(people, sentence)
  @note(:present, people, sentence)
  @note(:maybe_left, listed_twice, sentence)
}

fn Doorkeeper.was_just_absent(self, member: Int, sentence: Int) -> Bool {
  last = @movements.last_where(movement => movement.member == member) else return false
  last.change == :absent and sentence - last.sentence <= 1
}

// A list that has someone who was already inside is a fresh roll, so the rest may have gone. They
// aren't flagged yet, since the next line may well account for them.
fn Doorkeeper.note_unlisted(edit self, people: [Who], sentence: Int) {
  is_fresh = people.any(
    who => who is :member(member)
      and @room.places[member].whereabouts == :inside
      and not @unlisted.has(member)
  )
  if not is_fresh { return }

  for member, place in @room.places {
    if place.whereabouts == :inside and not people.has(:member(member)) {
      @unlisted[member] = sentence
    }
  }
}

// "The Speaker" could be anyone, but in "Lin, the Speaker" it's Lin.
fn candidates_among(people: [Who], everyone: [Int]) -> List<Int> {
  var named = List<Int>()
  for who in people {
    if who is :member(member) { named.push(member) }
    if who is :one_of(members) { named.extend(members) }
  }

  if named.is_empty() and people.has(:someone) { everyone } else { named }
}

// `problem` is flagged if the change leaves anyone's whereabouts in question.
fn Doorkeeper.move(
  edit self,
  change: Change,
  members: [Int],
  sentence: Int,
  problem: Problem = :unclear_attendance,
) {
  proved require problem is :unclear_attendance | :shared_name(_)

  for member in members {
    if change != :maybe_arrived { _ = @unlisted.swap_remove(member) }

    before = copy @room.places[member]
    @room.apply(change, member, sentence)
    if @room.places[member] == before { continue }

    @movements.push(Movement { member, change, sentence })
    flag = Flag { problem, sentence }
    if @room.places[member].whereabouts == :in_question and not @flags.has(flag) {
      @flags.push(flag)
    }
  }
}

fn Doorkeeper.doubt(edit self, flag: Flag) {
  @flags.push(flag)
  @lasting_doubts.push(flag)
}

pub fn Doorkeeper.check_headcount(edit self, presence: Presence, stated: Int, sentence: Int) {
  if @room.allows_headcount(presence, stated) { return }
  @doubt(Flag { problem: :headcount(presence, stated, @room.count(presence)), sentence })
}

// Returns the reasons that the room can't be trusted just now.
pub fn Doorkeeper.doubts(self) -> List<Flag> {
  claim if @room.is_in_question() { is_in_doubt(result) }

  unsettled = @room.places.filter(place => place.whereabouts == :in_question)
  @lasting_doubts
    + @flags.filter(flag => unsettled.any(place => place.sentence == flag.sentence))
    + @unlisted.values().map(sentence => Flag { problem: :unclear_attendance, sentence })
}

// Tells of a chair who doesn't vote, if the room may have them as a voter. They may have no clear
// name, or have gone out and come back.
pub fn Doorkeeper.hidden_chair(self) -> Hint? {
  chair = try @silent_chair
  if not chair.candidates.any(member => @room.places[member].whereabouts == :inside) { return none }

  among = chair.candidates.filter(member => @room.presence(member) != :absent)
  Hint { choice: :no_vote, sentence: chair.sentence, among }
}

pub fn Doorkeeper.clear_room(edit self) {
  @room = Room(@room.places.size)
  @lasting_doubts.clear()
  @silent_chair = none
  @unlisted.clear()
}
