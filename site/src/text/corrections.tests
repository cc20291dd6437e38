import ./sentences { split_sentences }

fn follow(before: Str, number: Int, after: Str) -> Int {
  anchor_of(split_sentences(before), number).locate(split_sentences(after))
}

test "a correction follows its sentence, whatever its new number" {
  expect follow("Lin spoke. Wu exited.", 2, "Council\nLin spoke. Wu exited.") == 3
  expect follow("Lin spoke. Wu exited.", 2, "Wu   exited. Lin spoke.") == 1
  expect follow("Wu exited the hall.", 1, "Wu exited\nthe hall.") == 1
}

test "identical sentences are told apart by their order" {
  before = "Wu exited. Lin spoke. Wu exited."
  after = "Lin spoke. Wu exited. Wu exited. Lin spoke."
  expect (follow(before, 1, after), follow(before, 3, after)) == (2, 3)
}

test "a correction is lost if its sentence is changed or deleted" {
  after = each("Wu crossed.", "Wu exited!", "WU exited.", "")
  expect follow("Wu exited.", 1, after) fails Lost.gone
}

test "or if the number of identical ones changes" {
  expect follow("Wu exited.", 1, "Wu exited. Wu exited.") fails Lost.recounted(2)
  expect follow("Wu exited. Wu exited.", 1, "Wu exited.") fails Lost.recounted(1)
}

test "an anchor that was saved by hand can't point at any other sentence" {
  anchor = Anchor { text: "Wu exited.", earlier: each(-1, 1), copies: 1 }
  expect anchor.locate(split_sentences("Lin spoke. Wu exited. Lin spoke.")) fails Lost.gone
}

test "each sentence's anchor leads back to it" (is_exit: List<Bool>) {
  minutes = is_exit.map(one => if one { "Wu exited." } else { "Lin spoke." }).join(" ")
  for number in 1..=is_exit.size { expect follow(minutes, number, minutes) == number }
}

test "a second correction of a sentence replaces the first, and leaves its twin's" {
  sentences = split_sentences("Wu exited. Wu exited.")
  first = Correction { anchor: anchor_of(sentences, 1), meaning: :nothing }
  twin = Correction { anchor: anchor_of(sentences, 2), meaning: :nothing }
  second = Correction { ..first, meaning: :words("Wu left.") }
  expect with_correction([first, twin], second) == [twin, second]
}
