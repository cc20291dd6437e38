fn has_repeats(book: Phrasebook) -> Bool {
  keys = Cue.all.flat_map(cue => book.phrases(cue)).map(phrase => phrase_key(phrase))
  Set.of(keys).size < keys.size
}

expect not has_repeats(Phrasebook())

test "a phrase that's given a new meaning loses its old one" {
  var book = Phrasebook()
  book.teach(:consent, " Unanimously ")
  expect book.phrases(:consent).last() == "Unanimously"
  expect book.phrases(:unanimous) == ["unanimous"]
  expect not has_repeats(book)
}

test "a blank or repeated phrase changes nothing" {
  var book = Phrasebook()
  book.teach(:left, each(" ", "Walked  out"))
  expect book.is_usual()
}
