import ../testing/small_council { small_lexicon }
import ../text/sentences { Sentence }
import ./reading { read_sentence }

fn is_underlined(text: Str) -> Bool {
  read_sentence(Sentence { number: 1, paragraph: 0, text }, small_lexicon()).is_underlined
}

const speeches: List<Text> = [
  "spoke",
  "then spoke briefly",
  "spoke against the motion",
  "spoke about buses and parking",
  "spoke on Kao's amendment",
  "thanked the staff",
  "thanked Councilor Kao and the Mayor",
  "questioned the Mayor about the delayed repairs",
  "questioned whether the fares were fair",
  "presented the report and thanked the staff",
]

test "debate isn't underlined" {
  speaker = each(
    "Councilor Wu",
    "Councilors Wu and Lin",
    "At 10:20, Councilor Chen",
    "Following the debate, Wu",
    "The Mayor spoke and Wu",
  )
  text = "{speaker} {each(speeches)}."
  expect (text, is_underlined(text)) == (text, false)
}

test "a sentence that has more than debate is underlined" {
  more = each(
    " and exited the chamber",
    ", then went home",
    " but declined to vote",
    " and was escorted out",
    " then exited",
    " before leaving",
    ", and she quietly slipped away",
    "; Lin exited",
    " as Lin fled",
    " on his way out",
    " in Lin's absence",
    " on behalf of Lin",
  )
  text = "Councilor Wu {each(speeches)}{more}."
  expect (text, is_underlined(text)) == (text, true)
}

test is_underlined {
  "Councilor Wu exited the chamber."      => true
  "Before leaving, Wu spoke."             => true
  "Wu thanked Lin, who then exited."      => true
  "Wu was questioned by the police."      => true
  "Wu said that the fares were too high." => false
  "Wu left the chamber."                  => false
  "Director Wu exited the chamber."       => false
}
