import ../testing/small_council { small_lexicon }

fn kinds(text: Str) -> List<Kind> { mark_pieces(text, small_lexicon()).map(piece => piece.kind) }

fn names(text: Str) -> List<Who> {
  mark_pieces(text, small_lexicon()).filter_map(piece => piece.who())
}

test "a member is found however the name is written" {
  text =
    each("Lin Mei-hua", "Mei-Hua LIN", "Councilor Lin Meihua", "Ms. Lin", "Later Lin", "林美華")
  expect names(text) == [:member(0)]
}

expect names("Councilor Chen") == [:one_of([2, 3])]
expect names("Councilor Lin Wei") == [:stranger("Lin Wei")]
expect names("Director Wu and Mayor Lin Wei") == [:outsider, :outsider]
expect names("Present: Wu, Panay Kacaw") == [:member(1), :stranger("Panay Kacaw")]
expect names("Hsieh left") == [:stranger("Hsieh")]
expect names("The Harbor Library") == []
expect names("Voting against were Wu and Lin") == [:member(1), :member(0)]

test "a score is found in words or digits" {
  text = each("twenty-one to two", "21–2", "twenty one votes to 2")
  expect kinds(text) == [:score(Score { first: 21, second: 2 })]
}

expect kinds("9-2-1") == [:score(Score { first: 9, second: 2, third: 1 })]
expect kinds("no abstentions") == [:count(0), :cue(:abstain)]
expect kinds("not adopted") == [:cue(:failed)]
expect kinds("10:20") == [:word]
