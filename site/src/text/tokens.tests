fn keys(text: Str) -> Text { tokenize(text).map(token => token.key).join(" ") }

expect keys("Ch’en Mei-hua's motion") == "chen meihua ' s motion"
expect keys("nine-to-two, or 9–2, at 10:20") == "nine - to - two , or 9 - 2 , at 10:20"
expect keys("Noes：林美華、Lǚ & Wu") == "noes : 林美華 , lu and wu"
expect keys("Wu didn't see An'ting") == "wu did not see anting"
expect phrase_key("LIN Mei Hua") == phrase_key("Lin Mei-hua")

test "tokens are in order, and each is a slice of the text" (text: Text) {
  var reached = 0
  for token in tokenize(text) {
    expect reached <= token.start < token.end and text.slice(token.start, token.end) is not none
    reached = token.end
  }
}
