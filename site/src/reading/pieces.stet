// A piece is a part of a sentence that means one thing, such as a name, a count or a phrase.
import ../counting/evidence { Choice }
import ../text/cues { Cue }
import ../text/parties { Party }

// `one_of` is a name that several members share, and `someone` is a word such as "she". A
// `party` is only ever read as a voter, or as the subject of an underlined sentence.
pub type Who =
  | member(Int)
  | one_of(List<Int>)
  | party(Party)
  | stranger(Text)
  | someone
  | everyone
  | outsider

pub fn sure_members(people: [Who]) -> List<Int> {
  people.filter_map(who => if who is :member(member) { member } else { none })
}

// Returns each member who may be meant by name.
pub fn members_among(people: [Who]) -> List<Int> {
  var named = List<Int>()
  for who in people {
    if who is :member(member) { named.push(member) }
    if who is :one_of(members) { named.extend(members) }
  }

  named
}

pub fn party_members(people: [Who]) -> List<Int> {
  people.flat_map(who => if who is :party(party) { party.members } else { [] })
}

// Counts with no word to say which is which, as in "nine to two" or "9-2-1".
pub data Score { first: u16, second: u16, third: u16? = none }

// `proper` is for capitalized words that don't look like anyone's name.
pub type Kind = name(Who) | cue(Cue) | count(u16) | score(Score) | proper | word | mark

// Whose words a piece is: the minutes' own, a part of someone's remark, or perhaps either.
pub type Voice = minutes | remark | either

// A member's `key` has their titles, and a party's has the words around it, but not the name.
// `start` and `end` are bytes of the sentence. `is_group` is for a caucus, a party or the
// opposition, and `is_committees` says that the piece tells of a committee's vote, and not the
// council's. speech.stet explains `voice` and `is_mention`.
pub data Piece {
  kind: Kind,
  key: Text,
  start: Int,
  end: Int,
  is_group: Bool = false,
  is_committees: Bool = false,
  voice: Voice = :minutes,
  is_mention: Bool = false,
}

pub fn Piece.cue(self) -> Cue? {
  if @kind is :cue(cue) { cue } else { none }
}

pub fn Piece.who(self) -> Who? {
  if @kind is :name(who) { who } else { none }
}

pub fn Piece.party(self) -> read Party? {
  if @kind is :name(:party(party)) { party } else { none }
}

pub fn Piece.count(self) -> u16? {
  if @kind is :count(count) { count } else { none }
}

// A key has several words if the piece is a phrase, a run of capitals or a name with a title.
pub fn Piece.first_word(self) -> Str { @key.cut(' ').0 }
pub fn Piece.last_word(self) -> Str { @key.cut_last(' ').1 else @key }

pub fn Piece.is_name(self) -> Bool { @kind is :name(_) }
pub fn Piece.names_a_member(self) -> Bool { @kind is :name(:member(_) | :one_of(_)) }
pub fn Piece.names_a_member_or_party(self) -> Bool { @names_a_member() or @party() is not none }
pub fn Piece.is_question(self) -> Bool { @kind is :cue(:motion | :amendment) }
pub fn Piece.is_outcome(self) -> Bool { @kind is :cue(:passed | :failed | :withdrawn) }
pub fn Piece.is_tally(self) -> Bool { @kind is :score(_) | :cue(:unanimous) }
pub fn Piece.is_vote_word(self) -> Bool { @key is "vote" | "votes" | "voted" | "voting" }
pub fn Piece.is_boycott(self) -> Bool { @key.starts_with("boycott") }

// "Left before the vote" is an absence, and a departure too.
pub fn Piece.is_departure(self) -> Bool {
  @cue() == :left or (@cue() == :absent and @key.starts_with("left"))
}

pub fn Piece.choice(self) -> Choice? {
  match @kind {
    :cue(:yes) => :yes
    :cue(:no) => :no
    :cue(:abstain) => :abstain
    :cue(:no_vote) => :no_vote
    else => none
  }
}

// "For" means Yes, but it has too many other uses to tell of a vote by itself.
pub fn Piece.is_plain_choice(self) -> Bool { @choice() is not none and @key != "for" }

const blank = Piece { kind: :mark, key: "", start: 0, end: 0 }

pub data Clause { pieces: List<Piece> }

// Beyond either end there's a mark with an empty key, so a rule can look around without checking.
pub fn Clause.at(self, at: Int) -> read Piece {
  if @pieces.get(at) is some(piece) { piece } else { blank }
}

// Returns the clause with a blank for each piece that tells of a committee's vote, if it has any.
pub fn Clause.without_committee(self) -> Clause? {
  if not @pieces.any(piece => piece.is_committees) { return none }
  Clause {
    pieces: @pieces.map(piece => if piece.is_committees {
      Piece { ..piece, kind: :mark, key: "" }
    } else {
      piece
    }),
  }
}

// Returns the clause without a committee's vote, and with plain words for any vote, result or move
// that's only spoken of. It's none if that changes nothing.
pub fn Clause.as_record(self) -> Clause? {
  councils = @without_committee()
  if not @pieces.any(is_only_spoken_of) { return councils }
  Clause {
    pieces: (councils else self).pieces.map(piece => if is_only_spoken_of(piece) {
      Piece { ..piece, kind: :word }
    } else {
      piece
    }),
  }
}

fn is_only_spoken_of(piece: Piece) -> Bool {
  piece.voice == :remark
    and (piece.kind is :score(_) | :cue(:moved) or piece.cue()?.topic is some(:outcome | :voting))
}

// Returns the clause with each party as a group of people who aren't named, if it has any.
pub fn Clause.without_parties(self) -> Clause? {
  if @pieces.all(piece => piece.party() is none) { return none }
  Clause {
    pieces: @pieces.map(piece => if piece.party() is none {
      piece
    } else {
      Piece { ..piece, kind: :name(:someone), is_group: true }
    }),
  }
}

// Returns the nearest place in the direction of `step` whose piece isn't one to skip.
pub fn Clause.skip(self, from: Int, step: Int, is_skipped: fn(Piece) -> Bool) -> Int {
  var at = from + step
  while 0 <= at < @pieces.size and is_skipped(@pieces[at]) { at += step }
  at
}
