// Finds the words in which someone says that they will stand aside, as in "would recuse himself"
// and "will not vote".
import ./pieces { Clause, Piece }
import ./voting { is_denied }
import ./words { is_council, is_modal }

// `modal` is the place of "would" or "will", and `at` that of "recuse" or "vote".
pub data Promise { modal: Int, at: Int }

pub fn find_promises(words: Clause) -> List<Promise> {
  var promises = List<Promise>(), latest: Int? = none
  for at, piece in words.pieces {
    if is_modal(piece) { latest = at }
    modal = latest else continue
    if piece.kind != :word or is_no_member(words.at(modal - 1)) { continue }
    if recuses(words, modal, at) { promises.push(Promise { modal, at }) }
    if vote_declined(words, modal, at) is some(vote) { promises.push(Promise { modal, at: vote }) }
  }

  promises
}

fn is_no_member(subject: Piece) -> Bool {
  is_council(subject) or subject.key is "committee" | "residents" | "voters" | "people" | "public"
}

// Only its own subject or verb denies it, as in "no member would" or "would never".
fn recuses(words: Clause, modal: Int, at: Int) -> Bool {
  if words.at(at).key is not "recuse" | "recusing" { return false }
  start = max(modal - 2, 0)
  not is_denied(Clause { pieces: words.pieces[start..=at] }, at - start)
}

// Returns the place of "vote" in "would not vote", "would stay and not vote" or "would not take
// part in the vote", whose "not" is at `at`.
fn vote_declined(words: Clause, modal: Int, at: Int) -> Int? {
  if words.at(at).key != "not" { return none }
  lead = words.skip(at, -1, is_filler)
  if lead != modal and words.at(lead).key is not "and" | "but" { return none }

  verb = words.skip(at, 1, is_filler)
  takes_part = words.at(verb).key is "participate" | "participating"
    or (words.at(verb).key is "take" | "taking" and words.at(verb + 1).key == "part")
  vote = if takes_part {
    words.skip(verb, 1, piece => piece.kind == :word and not piece.is_vote_word())
  } else {
    verb
  }

  is_declined = words.at(vote).is_vote_word() and (takes_part or not takes_a_side(words, vote))
  if is_declined { vote } else { none }
}

fn is_filler(piece: Piece) -> Bool {
  piece.key is "be" | "also" | "therefore" | "thus" | "," or piece.key.ends_with("ly")
}

// Tells the opinions "vote for it" and "vote to raise fares" from "vote for personal reasons".
fn takes_a_side(words: Clause, vote: Int) -> Bool {
  (link, next) = (words.at(vote + 1), words.at(vote + 2))
  if link.key == "to" { return next.key != "avoid" }
  if link.key != "for" and link.choice() is not some(:yes | :no) { return false }

  end = words.skip(vote + 1, 1, piece => piece.kind == :word and piece.key != "it")
  gives_reason = link.key == "for"
    and words.pieces[vote + 2..end].first_items(3)
      .any(piece => piece.key is "reason" | "reasons" | "lack" | "fear")
  next.key != "or" and not gives_reason
}
