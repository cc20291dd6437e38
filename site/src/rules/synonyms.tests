// Some words mean just what a phrase does, whichever phrases a volunteer has saved.
import ../meeting/meeting { reconstruct }
import ../testing/five { answers_on_fares, ballots_on_fares, five, graded_on_fares }
import ../testing/shorthand { answers }
import ../testing/wordings { groups, unanimous }
import ../text/cues { Cue }
import ../text/phrases { Phrasebook }

test "an absence, a blank ballot or a boycott holds back a unanimous vote" {
  business = each(
    "The motion passed unanimously, with one absence.",
    "The motion passed unanimously, with a blank ballot.",
    "The opposition boycotted the vote. {unanimous}",
  )
  (ballots, flags) = graded_on_fares(business)
  expect (business, ballots, flags.size) == (business, "?????", 1)
}

expect answers_on_fares("Chief Whip Wu left the chamber. {unanimous}") == ("yyyy-", [])

// Has the same answers with the words as with the plain ones, wherever they stand for `@`.
fn expect_alike(pattern: Str, words: Str, plain: Str) {
  (before, tally) = (each("", "Wu left.", "Wu exited."), each("unanimously", "5-0", "4-0"))
  business = "{before} {pattern.replace("TALLY", tally)}"
  written = business.replace("@", words)
  expect (written, answers_on_fares(written))
    == (written, answers_on_fares(business.replace("@", plain)))
}

test "absences are members absent, and blank ballots are members not voting" {
  (words, plain) = each(
    ("one absence", "one member absent"),
    ("an absence", "one member absent"),
    ("2 absences", "2 members absent"),
    ("several absences", "several absent"),
    ("one absence (Tsai)", "one member absent (Tsai)"),
    ("a blank ballot", "a member not voting"),
    ("one blank vote", "one member not voting"),
    ("two blank ballots", "two members not voting"),
    ("no blank ballots", "none not voting"),
  )
  pattern =
    each("It passed TALLY, with @.", "With @, it passed TALLY.", "It passed TALLY. There was @.")
  expect_alike(pattern, words, plain)
}

test "a group's boycott is its walkout" {
  group = each(groups + ["two members"])
  words = each(
    "{group} boycotted the vote",
    "{group} boycotted it",
    "{group} staged a boycott",
    "the vote was boycotted by {group}",
    "there was a boycott by {group}",
  )
  expect_alike("At noon @. It passed TALLY.", words, "{group} walked out")
}

test "a chief whip is a member" {
  title = each("Chief Whip", "Deputy Chief Whip", "Hill Towns Chief Whip", "The chief whip")
  name = each("Tsai", "Tsai Ya-ting")
  pattern = each(
    "@ left. It passed TALLY.",
    "It passed TALLY, with @ abstaining.",
    "@ exited. It passed TALLY.",
  )
  expect_alike(pattern, "{title} {name}", "Councilor {name}")
}

test ballots_on_fares {
  "It passed unanimously. The opposition boycotted the vote."                => "?????"
  "It passed unanimously, despite the opposition's boycott."                 => "?????"
  "It passed unanimously. The opposition boycotted the rest of the meeting." => "yyyyy"
  "The opposition boycotted it. All members were present. It passed unanimously." => "yyyyy"
  "Wu boycotted the meeting. It passed unanimously."                         => "yyyy?"
  "The opposition's motion to boycott the fair passed unanimously."          => "yyyyy"
  "It passed unanimously. One ballot was blank."                             => "?????"
  "It passed unanimously. Wu cast a blank ballot."                           => "yyyyX"
  "It passed unanimously.\nAbsences: Wu"                                     => "yyyy-"
  "It passed unanimously, with no absences."                                 => "yyyyy"
  "Wu left. Wu returned after an absence. It passed unanimously."            => "yyyyy"
  "Police Chief Wu left. It passed unanimously."                             => "yyyyy"
}

test "the unlisted words are known to a volunteer who has changed the lists, and can be retaught" {
  var phrasebook = Phrasebook()
  for cue in [Cue.absent, Cue.left, Cue.no_vote, Cue.title] {
    phrasebook.teach(cue, "odd {cue.name}")
  }

  minutes = "All members were present. Chief Whip Wu left. {unanimous} Lin cast a blank ballot."
  expect answers(reconstruct(minutes, five, phrasebook)) == ("Xyyy-", [])
  phrasebook.teach(:abstain, "blank ballot")
  expect answers(reconstruct(minutes, five, phrasebook)) == ("Ayyy-", [])
}

test "a boycott that a volunteer has taught is that of whoever is named" {
  var phrasebook = Phrasebook()
  phrasebook.teach(:left, "boycotted the vote")
  minutes = "All members were present. Wu boycotted the vote. {unanimous}"
  expect answers(reconstruct(minutes, five, phrasebook)) == ("yyyy-", [])
}
