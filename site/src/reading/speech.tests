import ../testing/small_council { small_lexicon }
import ./marking { mark_pieces }

fn divided(text: Str, is_from_chair: Bool = false) -> DividedClause {
  divide_sentence(text, mark_pieces(text, small_lexicon()), is_from_chair).clauses[0]
}

fn words(text: Str, pieces: [Piece]) -> Text {
  pieces.map(piece => "{text[piece.start..piece.end]}").join(" ")
}

test "talk ends where the speaker acts" {
  text = "Wu said it failed before and walked out"
  expect words(text, divided(text).talk.pieces) == "it failed before"
  expect words(text, divided(text).own.pieces) == "Wu said and walked out"
}

// The words that are talk, and those of the rest that are a remark or a mention.
fn after_verb(verb: Str) -> (Text, Text, Text) {
  text = "Lin {verb} that Wu left"
  clause = divided(text)
  (
    words(text, clause.talk.pieces),
    words(text, clause.own.pieces.filter(piece => piece.voice == :remark)),
    words(text, clause.own.pieces.filter(piece => piece.is_mention)),
  )
}

test after_verb {
  "said"              => ("that Wu left", "", "")
  "suggested"         => ("", "that Wu left", "left")
  "stated"            => ("", "that Wu left", "")
  "seconded the view" => ("", "", "left")
  "announced"         => ("", "", "")
}

test "a result that the chair announces is in the minutes' own words" {
  text = "The Speaker {each("said", "stated", "pointed out")} that it passed, with Wu absent"
  clause = divided(text, is_from_chair: true)
  expect words(text, clause.own.pieces) == text.replace(",", " ,")
  expect clause.own.pieces.all(piece => piece.voice == :minutes and not piece.is_mention)
}
