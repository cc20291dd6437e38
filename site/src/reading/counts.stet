// Finds how many members a phrase such as "in favor" or "absent" is about.
import ./pieces { Clause, Piece }
import ./words { is_helping_word }

// Reads the two of "two members were absent" and of "two of the 13 members abstained". The 2 of
// "Motion 2" is no count, and nor is a bound such as "at least two".
pub fn count_before(clause: Clause, at: Int) -> u16? {
  last = clause.skip(at, -1, piece => is_helping_word(piece) or piece.who() == :someone)
  place = part_before(clause, last) else last
  previous = clause.at(place - 1)
  is_besides_names = previous.key == "and"
    and clause.at(place - 2).is_name()
    and clause.at(place + 1).who() == :someone
  if previous.is_question() or is_bound(previous) or is_besides_names { return none }
  clause.at(place).count()
}

// Reads the number of "Present (12)" and "Absent: 2".
pub fn headcount_after(clause: Clause, at: Int) -> u16? {
  next = clause.skip(at, 1, piece => piece.key is "(" | ":")
  if clause.at(next + 1).kind is :word | :proper { none } else { clause.at(next).count() }
}

// Reads the number of "Ayes 9", "Noes - 2" and "For: 9 votes".
pub fn votes_after(clause: Clause, at: Int) -> u16? {
  place = clause.skip(at, 1, piece => piece.key is ":" | "(" | "-")
  next = clause.at(place + 1)
  if next.kind == :word and next.key is not "vote" | "votes" | "and" {
    none
  } else {
    clause.at(place).count()
  }
}

// Whether the phrase is about people who have neither a name nor a number, as in "several left".
pub fn is_about_some(clause: Clause, at: Int) -> Bool {
  clause.at(clause.skip(at, -1, is_helping_word)).key is "some" | "several" | "few" | "many"
    | "most" | "others" | "rest"
}

// Returns the place of "two" or "most" in "two of them" or "most of the 13", which ends at `last`.
fn part_before(clause: Clause, last: Int) -> Int? {
  from = if clause.at(last).count() is none { last + 1 } else { last }
  of_at = clause.skip(from, -1, piece => piece.key is "the" | "them" | "those")
  if clause.at(of_at).key != "of" { return none }

  // In "a vote of 9 in favor" and "all of the 13", it's the last number that counts.
  part = clause.skip(of_at, -1, piece => piece.key == "out")
  is_part = clause.at(part).count() is not none
    or (clause.at(of_at + 1).key == "the" and clause.at(part).key is not "all" | "each")
  if is_part { part } else { none }
}

fn is_bound(piece: Piece) -> Bool {
  piece.key is "least" | "most" | "than" | "over" | "under" | "about" | "around" | "approximately"
    | "nearly" | "almost"
}
