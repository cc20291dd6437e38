// Decides which of a party's members keep its vote, once all the minutes have been read.
import ../reading/pieces { members_among }
import ../reading/reading { Reading }
import ../reading/statements { Statement }
import ./flags { Flag, Problem }
import ./record { Hint, Naming, Record }
import ./room { Room }

pub fn with_party_votes_settled(take record: Record, room: Room, readings: [Reading]) -> Record {
  given = record.namings.filter(naming => naming.party is not none)
  if given.is_empty() { return record }

  named = record.namings.filter(naming => naming.party is none).map(naming => naming.member)
  doubted = singled_out(record, readings)
  record.namings.retain(
    naming => naming.party is none
      or not (named.has(naming.member)
        or doubted.has(naming.member)
        or room.places[naming.member].whereabouts is :outside | :chairing)
  )
  record.hints += hints_for_lost(given, record.namings)
  record.doubts += record.namings.filter_map(naming => note_unplaced(naming, room))
  record
}

// Returns the members of whom the minutes say by name that they may have been away, or have done
// something else, as in "with Wu absent due to illness".
fn singled_out(record: Record, readings: [Reading]) -> List<Int> {
  hinted = record.hints.filter_map(
    hint => if hint.choice == :no_vote and hint.among is some([only]) { only } else { none }
  )
  hinted + record.doubts.flat_map(
    doubt => readings[doubt.sentence - 1].statements()
      .flat_map(statement => doubted_by(doubt.problem, statement))
  )
}

fn doubted_by(problem: Problem, statement: Statement) -> List<Int> {
  match (problem, statement) {
    (_, :attendance(:present | :chair, _)) => []
    (:unclear_attendance | :unclear_timing, :attendance(_, people)) => members_among(people)
    (:unclear_voters, :vote(:named(_, subject))) if subject.footing == :unclear =>
      members_among(subject.people)
    (:shared_name(sharers), _) => sharers
    else => []
  }
}

// A party's vote that none of its members kept still has to be one of theirs.
fn hints_for_lost(given: [Naming], kept: [Naming]) -> List<Hint> {
  lost = given.filter(
    naming => not kept.any(other => other.party == naming.party and other.choice == naming.choice)
  )
  Set.of(lost.map(naming => Hint {
    choice: naming.choice,
    sentence: naming.sentence,
    among: naming.party?.members,
  })).keys()
}

// Notes a member who is no longer known to be in the room, or whom a roll has left out.
fn note_unplaced(naming: Naming, room: Room) -> Flag? {
  party = try naming.party
  place = room.places[naming.member]
  is_off_roll = place.whereabouts == :unstated
    and party.members.any(member => room.places[member].whereabouts == :inside)
  if place.whereabouts != :unconfirmed and not is_off_roll { return none }
  Flag { problem: :only_by_party(naming.member), sentence: place.sentence else naming.sentence }
}
