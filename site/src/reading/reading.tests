import ../meeting/agenda { Proposal }
import ../testing/small_council { small_lexicon }
import ../testing/wordings { many_parties, party_descriptions, party_parts }
import ../text/cues { Cue, usual_phrases }
import ../text/phrases { Phrasebook }
import ../text/roster { parse_roster }
import ./subjects

fn said(text: Str) -> List<Statement> {
  read_sentence(Sentence { number: 1, paragraph: 0, text }, small_lexicon()).statements()
}

expect said("It passed, with Wu absent.")
  == [:attendance(:absent, [:member(1)]), :vote(:outcome(:passed))]

expect said("It passed, and Wu left.")
  == [:vote(:outcome(:passed)), :attendance(:left, [:member(1)])]

expect said("Lin recalled that a similar motion failed 4 to 7, with Wu opposed.") == []
expect said("Lin moved that the motion passed 9 to 2 last year be reviewed.") is [:proposed(_)]
expect said("Lin moved to adjourn, which failed.") is [:proposed(_), :vote(:outcome(:failed))]

expect said("Present: Lin, Wu (on leave).")
  == [:attendance(:present, [:member(0), :member(1)]), :attendance(:absent, [:member(1)])]

expect said("Lin (yes), Wu (no)") is [:vote(:named(:yes, _)), :vote(:named(:no, _))]

expect said("It passed unanimously, apart from Wu.").last()
  == :vote(:named(:no_vote, subjects.Subject { people: [:member(1)], footing: :unclear }))

test "any phrase means the same after a contraction as after the two words" {
  phrase = each(Cue.all.flat_map(usual_phrases))
  (subject, verb) = (each("Wu", "The motion"), each("was", "did", "had"))
  apostrophe = each("'", "’")
  expect untitled("{subject} {verb}n{apostrophe}t {phrase}.")
    == untitled("{subject} {verb} not {phrase}.")
}

// A title keeps the words as they were written.
fn untitled(text: Str) -> List<Statement> {
  said(text).map(statement => match statement {
    :proposed(proposal) => Statement.proposed(Proposal { ..proposal, title: "" })
    else => statement
  })
}

const hill_towns: List<Text> = ["Hill Towns", "the Hill Towns caucus", "the Hill Towns members"]

test "a sentence that gives no party a vote is read as if a party couldn't be a name" {
  text = each(
    "It passed 4-1, with {each(party_parts + party_descriptions)} opposed.",
    "Noes: {each(party_parts + party_descriptions)}",
    "Then {each(hill_towns)} walked out.",
    "Then {each(hill_towns)} moved an amendment.",
    "Then {each(hill_towns)} spoke against it, and Lin left.",
    "Then {each(hill_towns)} did not vote.",
    "Present: Lin, {each(hill_towns)}",
    "Lin said that {each(hill_towns)} abstained.",
    "Lin left, followed by {each(hill_towns)}.",
    "Everyone but {each(hill_towns)} voted in favor.",
    "Last year, {each(hill_towns)} voted against.",
    "Then {each(hill_towns)} abstained on all amendments.",
    "The committee approved it 2-1, with {each(hill_towns)} opposed.",
  )
  lexicon = Lexicon(parse_roster(many_parties).members, Phrasebook())
  sentence = Sentence { number: 1, paragraph: 0, text }
  expect read_sentence(sentence, lexicon)
    == read_pieces(sentence, mark_pieces(text, lexicon), false)
}
