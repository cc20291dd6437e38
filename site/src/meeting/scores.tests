// "Three votes against two" gives both sides.
import ../report/wording { tally_text }
import ../testing/five { meeting_on_fares }
import ../testing/shorthand { answers }
import ./flags { Problem }

fn counted(business: Str) -> (Text, Text, List<Problem>) {
  meeting = meeting_on_fares(business)
  (ballots, flags) = answers(meeting)
  (tally_text(meeting.votes[0]), ballots, flags.map(((problem, _)) => problem))
}

expect counted("The motion passed by three votes against two, with Tsai and Wu opposed.")
  == ("3 in favor, 2 against", "yyyNN", [])

test "any score reads the same with “against” as with “to”" {
  (first, second) = (each("three", "4", "two", "one"), each("two", "1", "3", "none"))
  score = each("{first} @ {second}", "{first} votes @ {second}", "{first} votes @ {second} votes")
  lead = each("passed by", "failed by", "passed", "was adopted, by a vote of")
  ending = each("", ", with Wu opposed", " with one abstention", " on a roll call")
  business = "The motion {lead} {score}{ending}."
  expect (business, counted(business.replace("@", "against")))
    == (business, counted(business.replace("@", "to")))
}

test counted {
  "It passed with three votes against two."       => ("3 in favor, 2 against", "?????", [])
  "It passed. Ayes 3 against 2."                  => ("3 in favor, 2 against", "?????", [])
  "It passed. For: 3 against 2."                  => ("3 in favor, 2 against", "?????", [])
  "It failed, with 3 against 2 in favor."         => ("2 in favor, 3 against", "?????", [])
  "It passed, 3 in favor 1 against 1 abstaining." => ("3 in favor, 1 against, 1 abstaining", "?????", [])
}
