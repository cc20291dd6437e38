// Decides which of a party's members keep its vote, once all the minutes have been read.
import ../reading/reading { Reading }
import ./away { Ground, add_flagged }
import ./flags { Flag }
import ./record { Hint, Naming, Record }
import ./room { Room }
import ./written { is_in_doubt, is_named_in_person, parties_give_way, parties_pass_over }

pub fn with_party_votes_settled(take record: Record, room: Room, readings: [Reading]) -> Record {
  claim parties_give_way(result.namings, room.places) and parties_pass_over(result)
  claim every member, _ in old record.maybe_away { result.maybe_away.has(member) }
  claim result.question == old record.question
  claim is_in_doubt(result.doubts) == is_in_doubt(old record.doubts)

  // No vote is made up, and none by name is lost.
  claim every naming in result.namings { (old record.namings).has(naming) }
  claim every naming in old record.namings {
    naming.party is not none or result.namings.has(naming)
  }

  // Where nothing is in doubt, the party's vote reaches everyone else.
  claim if (old record.doubts).is_empty() and (old record.hints).is_empty() {
    every naming in old record.namings {
      result.namings.has(naming)
        or is_named_in_person(naming.member, old record.namings)
        or (old record.maybe_away).has(naming.member)
        or room.places[naming.member].whereabouts is :outside | :chairing
    }
  }

  claim if every naming in old record.namings { naming.party is none } { result == old record }

  given = record.namings.filter(naming => naming.party is not none)
  if given.is_empty() { return record }

  named = record.namings.filter(naming => naming.party is none).map(naming => naming.member)
  add_flagged(edit record, readings)
  record.namings.retain(
    naming => naming.party is none
      or not (named.has(naming.member)
        or room.places[naming.member].whereabouts is :outside | :chairing)
  )

  away = copy record.maybe_away
  record.doubts += record.namings.filter_map(naming => note_passed_over(naming, away))
  record.namings.retain(naming => naming.party is none or not away.has(naming.member))
  record.hints += hints_for_lost(given, record.namings)
  record.doubts += record.namings.filter_map(naming => note_unplaced(naming, room))
  record
}

// A party's vote that none of its members kept still has to be one of theirs.
fn hints_for_lost(given: [Naming], kept: [Naming]) -> List<Hint> {
  lost = given.filter(
    naming => not kept.any(other => other.party == naming.party and other.choice == naming.choice)
  )
  Set.of(lost.map(naming => Hint {
    choice: naming.choice,
    sentence: naming.sentence,
    among: naming.party?.members,
  })).keys()
}

fn note_passed_over(naming: Naming, away: Map<Int, Ground>) -> Flag? {
  _ = try naming.party
  some(:sentence(sentence)) = away.get(naming.member) else return none
  Flag { problem: :passed_over(naming.member, naming.choice), sentence }
}

// Notes a member who isn't known to be in the room, though others in the party are, or they were.
fn note_unplaced(naming: Naming, room: Room) -> Flag? {
  party = try naming.party
  place = room.places[naming.member]
  is_unmentioned = place.whereabouts == :unstated
    and party.members.any(member => room.places[member].whereabouts == :inside)
  if place.whereabouts != :unconfirmed and not is_unmentioned { return none }
  Flag { problem: :only_by_party(naming.member), sentence: place.sentence else naming.sentence }
}
