// Decides which of a party's members keep its vote, once all the minutes have been read.
import ../reading/pieces { members_among }
import ../reading/reading { Reading }
import ../reading/statements { Statement }
import ./flags { Flag, Problem }
import ./record { Hint, Naming, Record }
import ./room { Room }
import ./written { is_in_doubt, is_named_in_person, parties_give_way, parties_pass_over }

pub fn with_party_votes_settled(take record: Record, room: Room, readings: [Reading]) -> Record {
  claim parties_give_way(result.namings, room.places) and parties_pass_over(result)
  claim result.question == old record.question
  claim is_in_doubt(result.doubts) == is_in_doubt(old record.doubts)

  // No vote is made up, and none by name is lost.
  claim every naming in result.namings { (old record.namings).has(naming) }
  claim every naming in old record.namings {
    naming.party is not none or result.namings.has(naming)
  }

  // Where nothing is in doubt, the party's vote reaches everyone else.
  claim if (old record.doubts).is_empty() and (old record.hints).is_empty() {
    every naming in old record.namings {
      result.namings.has(naming)
        or is_named_in_person(naming.member, old record.namings)
        or (old record.maybe_away).has(naming.member)
        or room.places[naming.member].whereabouts is :outside | :chairing
    }
  }

  claim if every naming in old record.namings { naming.party is none } { result == old record }

  given = record.namings.filter(naming => naming.party is not none)
  if given.is_empty() { return record }

  named = record.namings.filter(naming => naming.party is none).map(naming => naming.member)
  doubted = singled_out(record, readings)
  record.namings.retain(
    naming => naming.party is none
      or not (named.has(naming.member)
        or room.places[naming.member].whereabouts is :outside | :chairing)
  )

  reasons = copy record.maybe_away
  record.doubts += record.namings.filter_map(naming => note_passed_over(naming, reasons))
  record.namings.retain(
    naming => naming.party is none or not (doubted.has(naming.member) or reasons.has(naming.member))
  )
  record.hints += hints_for_lost(given, record.namings)
  record.doubts += record.namings.filter_map(naming => note_unplaced(naming, room))
  record
}

// Returns the members of whom the minutes say by name that they may have been away, or have done
// something else, as in "with Wu absent due to illness".
fn singled_out(record: Record, readings: [Reading]) -> List<Int> {
  hinted = record.hints.filter_map(
    hint => if hint.choice == :no_vote and hint.among is some([only]) { only } else { none }
  )
  hinted + record.doubts.flat_map(
    doubt => readings[doubt.sentence - 1].statements()
      .flat_map(statement => doubted_by(doubt.problem, statement))
  )
}

fn doubted_by(problem: Problem, statement: Statement) -> List<Int> {
  match (problem, statement) {
    (_, :attendance(:present | :chair, _)) => []
    (:unclear_attendance | :unclear_timing, :attendance(_, people)) => members_among(people)
    (:unclear_voters, :vote(:named(_, subject))) if subject.footing == :unclear =>
      members_among(subject.people)
    (:shared_name(sharers), _) => sharers
    else => []
  }
}

// A party's vote that none of its members kept still has to be one of theirs.
fn hints_for_lost(given: [Naming], kept: [Naming]) -> List<Hint> {
  lost = given.filter(
    naming => not kept.any(other => other.party == naming.party and other.choice == naming.choice)
  )
  Set.of(lost.map(naming => Hint {
    choice: naming.choice,
    sentence: naming.sentence,
    among: naming.party?.members,
  })).keys()
}

fn note_passed_over(naming: Naming, reasons: Map<Int, Int>) -> Flag? {
  _ = try naming.party
  Flag {
    problem: :passed_over(naming.member, naming.choice),
    sentence: try reasons.get(naming.member),
  }
}

// Notes a member who isn't known to be in the room, though others in the party are, or they were.
fn note_unplaced(naming: Naming, room: Room) -> Flag? {
  party = try naming.party
  place = room.places[naming.member]
  is_unmentioned = place.whereabouts == :unstated
    and party.members.any(member => room.places[member].whereabouts == :inside)
  if place.whereabouts != :unconfirmed and not is_unmentioned { return none }
  Flag { problem: :only_by_party(naming.member), sentence: place.sentence else naming.sentence }
}
