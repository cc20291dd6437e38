// Gathers the roster's members into their parties.
import unicode

import ./roster { Member }
import ./tokens { phrase_key }

// Only `parties_of` can make one of these. `members` are places in the roster.
pub type Party { pub readonly name: Text, pub readonly members: List<Int> }

// The fillers matter, since "Noes: None" would otherwise give someone a vote.
const no_party: List<Text> = ["independent", "independents", "none", "nil", "n/a", "noparty"]

// Returns the parties by the keys of their names.
pub fn parties_of(members: [Member]) -> Map<Text, Party> {
  // A party has just the members whom the roster lists in it.
  claim every key, party in result {
    phrase_key(party.name) == key and every place in party.members {
      0 <= place < members.size and phrase_key(members[place].party) == key
    }
  }

  claim every place, member in members {
    key = phrase_key(member.party)
    if is_party(key) { result.get(key) is some(party) and party.members.has(place) }
  }

  claim not result.has("") and not result.has("independent") and not result.has("independents")

  var parties = Map<Text, Party>()
  for place, member in members {
    key = phrase_key(member.party)
    if not is_party(key) { continue }
    parties.get_or_insert(key, Party { name: member.party, members: [] }).members.push(place)
  }

  parties
}

fn is_party(key: Str) -> Bool {
  key.char_list().any(unicode.is_letter) and not no_party.has(key.strip_prefix("the") else key)
}
