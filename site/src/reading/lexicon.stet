// Finds the members' names and the recognized phrases among a sentence's tokens.
import ../text/cues { Cue }
import ../text/parties { Party, parties_of }
import ../text/phrases { Phrasebook }
import ../text/roster { Member }
import ../text/tokens { Token, phrase_key, tokenize }

pub type Entry = members(List<Int>) | cue(Cue)

pub type Lexicon {
  entries: Map<Text, Entry> = Map(),
  family_names: Map<Text, List<Int>> = Map(),
  // All that's in the roster's party column, by key. One such as "Independent" has no party.
  affiliations: Map<Text, Party?> = Map(),
  first_words: Set<Text> = Set(),
  longest_key: Int = 0,
}

// These are in no list, so that they also reach a volunteer who has saved their own. Any list that
// has one of them overrules it.
const fixed_phrases: List<(Text, Cue)> = [
  ("Chief Whip", :title), ("blank ballot", :no_vote), ("blank ballots", :no_vote),
  ("blank vote", :no_vote), ("blank votes", :no_vote), ("ballot was blank", :no_vote),
  ("ballots were blank", :no_vote),
]

pub fn Lexicon.new(members: [Member], phrasebook: Phrasebook) -> Lexicon {
  var lexicon = Lexicon { family_names: index_members(members, member => member.short_keys()) }
  parties = parties_of(members)
  for member in members {
    key = phrase_key(member.party)
    lexicon.affiliations[key] = parties.get(key)
  }

  for (phrase, cue) in fixed_phrases { lexicon.add_phrase(phrase, cue) }

  for cue in Cue.all {
    for phrase in phrasebook.phrases(cue) { lexicon.add_phrase(phrase, cue) }
  }

  for key, found in index_members(members, member => member.full_keys()) {
    lexicon.entries[key] = :members(found)
  }

  lexicon.longest_key = lexicon.entries.keys().map(key => key.size).max() else 0
  lexicon
}

fn Lexicon.add_phrase(edit self, phrase: Str, cue: Cue) {
  @entries[phrase_key(phrase)] = :cue(cue)
  if tokenize(phrase).first() is some(first) { _ = @first_words.add(first.key) }
}

fn index_members(members: [Member], keys_of: fn(Member) -> List<Text>) -> Map<Text, List<Int>> {
  var index = Map<Text, List<Int>>()
  for place, member in members {
    for key in Set.of(keys_of(member)) { index.get_or_insert(key, []).push(place) }
  }

  index
}

// Returns the longest name or phrase that these tokens begin with, and how many of them it covers.
pub fn Lexicon.longest_match(self, tokens: [Token]) -> (Entry, Int)? {
  var key = "", longest: (Entry, Int)? = none
  for at, token in tokens {
    key.add(token.key)
    if key.size > @longest_key { break }
    if @entries.get(key) is some(entry) and not @is_chance_match(entry, tokens[..=at]) {
      longest = (entry, at + 1)
    }
  }

  longest
}

// A key has no spaces, but "loan" is not the member Lo An, and "Ye as" is not the phrase "yeas".
fn Lexicon.is_chance_match(self, entry: Entry, tokens: [Token]) -> Bool {
  first = tokens[0]
  match entry {
    :members(_) => tokens.size == 1 and not first.is_capitalized and first.key[0] is 'a'..='z'
    :cue(_) => tokens.size > 1 and @family_names.has(first.key) and not @first_words.has(first.key)
  }
}

pub fn Lexicon.is_affiliation(self, key: Str) -> Bool { @affiliations.has(key) }

// Returns the party with the longest name that these tokens begin with, and how many it covers.
pub fn Lexicon.longest_party(self, tokens: [Token]) -> (Party, Int)? {
  var key = "", longest: (Party, Int)? = none
  for at, token in tokens {
    key.add(token.key)
    if not @affiliations.any((whole, _) => whole.starts_with(key)) { break }
    if @affiliations.get(key) is some(some(party)) { longest = (party, at + 1) }
  }

  longest
}

pub fn Lexicon.is_name_or_phrase(self, key: Str) -> Bool {
  @entries.has(key) or @family_names.has(key)
}

pub fn Lexicon.with_family_name(self, key: Str) -> List<Int> {
  if @family_names.get(key) is some(found) { found } else { [] }
}
