// Decides which of a party's members keep its vote, once all the minutes have been read.
import ./record { Hint, Naming, Record }
import ./room { Room }

pub fn with_party_votes_settled(take record: Record, room: Room) -> Record {
  given = record.namings.filter(naming => naming.party is not none)
  if given.is_empty() { return record }

  named = record.namings.filter(naming => naming.party is none).map(naming => naming.member)
  record.namings.retain(
    naming => naming.party is none
      or not (named.has(naming.member)
        or room.places[naming.member].whereabouts is :outside | :chairing)
  )
  record.hints += hints_for_lost(given, record.namings)
  record
}

// A party's vote that none of its members kept still has to be one of theirs.
fn hints_for_lost(given: [Naming], kept: [Naming]) -> List<Hint> {
  lost = given.filter(
    naming => not kept.any(other => other.party == naming.party and other.choice == naming.choice)
  )
  Set.of(lost.map(naming => Hint {
    choice: naming.choice,
    sentence: naming.sentence,
    among: naming.party?.members,
  })).keys()
}
