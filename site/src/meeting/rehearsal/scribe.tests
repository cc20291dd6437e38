// Writes the minutes of an invented meeting, and keeps track of who really is in the room.
import ../../testing/wordings {
  Layout, Position, followings, groups, leavings, pick, those, write_exception, write_list,
  write_names,
}

pub type MemberId = Int where 0 <= it < 5

// What the minutes have told the reader of a member so far.
pub type Told = nothing | inside | chairing | outside | in_doubt

// `told_in` is the sentence that last changed that.
pub data Person { is_inside: Bool, told: Told = :nothing, told_in: Int? = none }

// A clerk's habits, which last through the meeting.
pub data Habits { layout: Layout, has_one_line_lists: Bool, has_long_paragraphs: Bool }

pub data Scribe { habits: Habits, people: List<Person>, text: Text = "", sentences: Int = 0 }

pub fn Scribe.say(edit self, sentence: Str) {
  @sentences += 1
  @text.add(sentence)
  @text.add(if @habits.has_long_paragraphs { " " } else { "\n" })
}

pub fn Scribe.put_line(edit self, line: Str) {
  @sentences += 1
  @text = "{@text.trim_end()}\n{line.trim_end()}\n"
}

pub fn Scribe.names(self, members: [Int]) -> Text {
  write_names(members, @habits.layout.has_titles)
}

pub fn Scribe.put_list(edit self, label: Str, members: [Int]) {
  if members.is_empty() { return }
  names = members.map(member => @names([member]))
  @put_line(write_list(label, names, @habits.layout, @habits.has_one_line_lists))
}

fn Scribe.tell(edit self, members: [Int], told: Told) {
  for member in members {
    edit person = @people[member]
    if person.told != told { (person.told, person.told_in) = (told, @sentences) }
  }
}

pub type Roll = exceptions(Position, words: u8) | both_lists | present_list | omitted

pub fn Scribe.call_roll(edit self, roll: Roll) {
  present = those(@people.map(person => person.is_inside))
  absent = those(@people.map(person => not person.is_inside))
  match roll {
    :exceptions(position, words) => @say(
      if absent.is_empty() {
        "All members were present."
      } else {
        write_exception("All members", @names(absent), "were present", position, words)
      }
    )
    :both_lists | :present_list => @put_list("Present:", present)
    :omitted => return
  }

  @tell(present.filter(member => @people[member].told != :chairing), :inside)
  if roll == :both_lists { @put_list("Absent:", absent) }
  if roll != :present_list { @tell(absent, :outside) }
}

pub fn Scribe.seat_chair(edit self, member: MemberId) {
  if not @people[member].is_inside { return }
  @say("Speaker {write_names([member], false)} presided without a vote.")
  @tell([member], :chairing)
}

// Those on the same side of the door as `leader` may go through it too.
pub data Door { leader: MemberId, follows: [Bool; 5], verb: u8, link: u8? }

const arrivals: List<Text> = ["arrived", "returned", "entered the chamber", "arrived at 10:20"]

pub fn Scribe.open_door(edit self, door: Door) {
  leader = @people[door.leader]
  if leader.told == :chairing { return }
  followers = those(door.follows).filter(
    member => member != door.leader
      and @people[member].is_inside == leader.is_inside
      and @people[member].told != :chairing
  )

  // "Left before the vote" could be about the last vote or the next.
  departures = leavings.filter(words => not words.contains("vote"))
  verb = pick(if leader.is_inside { departures } else { arrivals }, door.verb)
  movers = [Int(door.leader)] + followers
  if door.link is some(link) and not followers.is_empty() {
    @say("{@names([door.leader])} {verb}{pick(followings, link)} {@names(followers)}.")
  } else {
    @say("{@names(movers)} {verb}.")
  }

  for member in movers { @people[member].is_inside = not leader.is_inside }
  @tell(movers, if leader.is_inside { :outside } else { :inside })
}

// The minutes don't say who is in the group. A chair would have to be seated again afterward, so
// rules/unanimity.tests has that case.
pub fn Scribe.walk_out(edit self, leaves: [Bool; 5], group: u8) {
  if @people.any(person => person.told == :chairing) { return }
  @say("At noon {pick(groups, group)} walked out.")
  for member in those(leaves) { @people[member].is_inside = false }
  @tell(those(@people.map(person => person.told != :outside)), :in_doubt)
}
