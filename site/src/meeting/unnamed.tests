// An abstention counts even if the minutes don't say whose it was.
import ../testing/five { answers_on_fares }
import ../testing/wordings { crowds, groups }

test "an abstention with no name holds back a unanimous vote" {
  business = each(
    "It passed unanimously, with an abstention.",
    "It passed unanimously, with the opposition abstaining.",
  )
  expect answers_on_fares(business) == ("?????", [(:unclear_voters, 3)])
}

test "whoever is said to have stood aside, not everyone gets a Yes" {
  deed = each("abstained", "did not vote", "voted against")
  business = each(
    "It passed unanimously, though {each(crowds)} {deed}.",
    "It passed unanimously. Then {each(groups)} and Wu {deed}.",
  )
  (ballots, _) = answers_on_fares(business)

  // A party on the roster isn't unnamed, so only the others get one.
  if deed == "abstained" and business.contains("Harbor Alliance") {
    expect ballots == if business.contains("Wu") { "AAyyA" } else { "AAyyy" }
  } else if deed == "abstained" and business.contains("Hill Towns") {
    expect ballots == "yyyAA"
  } else {
    expect (business, ballots.has('y')) == (business, false)
  }
}

test "words that deny an abstention, or that aren't about members, hold back nothing" {
  sequel = each(
    ", without abstentions.",
    ", without any abstention.",
    ", with no recorded abstentions.",
    ". The Speaker did not abstain.",
    ". There was a call for abstentions.",
    ".\nAbstaining:",
    ". Two reporters left.",
  )
  expect answers_on_fares("Motion 1 passed unanimously{sequel}").0 == "yyyyy"
}

// That's no abstention, but it's underlined, since it doesn't say what Wu did.
expect answers_on_fares("It passed unanimously. Wu did not abstain.")
  == ("yyyy?", [(:unconfirmed(4), 4)])
