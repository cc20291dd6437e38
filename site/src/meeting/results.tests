// "Passed", "agreed to" and "unanimously" don't always say how the council decided the motion.
import ../reading/statements { Outcome }
import ../testing/five { answers_on_fares, meeting_on_fares }

test "a motion that falls short of unanimity isn't rejected by everyone" {
  business =
    each("The motion did not pass unanimously.", "The motion failed for lack of a unanimous vote.")
  expect not answers_on_fares(business).0.has('n')
}

test "agreeing to put a motion off, or to reject it, isn't passing it" {
  meeting = meeting_on_fares("The council unanimously agreed to postpone the motion.")
  expect meeting.votes.map(vote => meeting.agenda.full_name(vote.record.question))
    == ["Procedural motion on Motion 1"]
  expect answers_on_fares("The council unanimously agreed to reject the motion.") == ("nnnnn", [])
}

test "everyone is given a vote only if the words say that they all voted that way" {
  (business, is_unanimous) = each(
    ("The motion RESULT unanimously.", true),
    ("The motion RESULT by a unanimous vote.", true),
    ("By a unanimous vote, the motion RESULT.", true),
    ("The vote was unanimous, and the motion RESULT.", true),
    ("The motion RESULT virtually unanimously.", false),
    ("The motion RESULT by a near unanimous vote.", false),
    ("The motion RESULT, though not quite unanimously.", false),
    ("The motion RESULT without a unanimous vote.", false),
    ("The motion RESULT for want of a unanimous vote.", false),
    ("The motion required unanimous approval and RESULT.", false),
    ("The motion, which needed a unanimous vote, RESULT.", false),
  )
  (verb, all) = each(("passed", "yyyyy"), ("was adopted", "yyyyy"), ("was rejected", "nnnnn"))
  text = business.replace("RESULT", verb)
  expect (text, answers_on_fares(text).0) == (text, if is_unanimous { all } else { "?????" })
}

test "a result that's denied takes no vote from “unanimously”" {
  verb = each("did not pass", "was not adopted", "wasn't approved", "failed to pass")
  expect answers_on_fares("The motion {verb} unanimously.").0 == "?????"
}

test "the motion passes only if that's what was agreed to" {
  (deed, outcome) = each(
    ("the motion", some(Outcome.passed)),
    ("it", some(Outcome.passed)),
    ("adopt the motion", some(Outcome.passed)),
    ("reject the motion", some(Outcome.failed)),
    ("withdraw the motion", none),
    ("defer it", none),
    ("put the motion to a vote", none),
    ("vote by roll call", none),
    ("hear the Mayor", none),
  )
  business = each("The council unanimously agreed to {deed}.", "The council agreed to {deed}, 5-0.")
  expect (business, meeting_on_fares(business).vote_on(0)?.record.outcome) == (business, outcome)
}

test "a unanimous vote to do something else lends nothing to the motion" {
  deed = each("postpone it", "close debate", "hear the Mayor", "vote by roll call")
  verb = each("voted unanimously", "unanimously voted", "unanimously agreed")
  business = "The council {verb} to {deed}. The main motion passed."
  expect (business, meeting_on_fares(business).vote_on(0)?.ballot(0)) == (business, :unknown)
}

test "a motion may be agreed to, with nothing after" {
  tally = each("unanimously", "5-0", "by a vote of 5 to 0", "as amended, 5-0", "with 5 in favor")
  expect answers_on_fares("The motion was agreed to {tally}.") == ("yyyyy", [])
}

expect not answers_on_fares("It passed 4-1. Wu did not vote for it.").0.has('X')

test "a side that a member didn't take records nothing, and is flagged" {
  side = each("for the motion", "in favor", "against it", "yes", "no", "to approve it")
  tally = each("4-1", "unanimously")
  expect answers_on_fares("It passed {tally}. Wu did not vote {side}.")
    == ("?????", [(:unclear_voters, 4)])
}

test "a reason for not voting leaves that recorded" {
  reason = each("on the motion", "for personal reasons", "because of an interest")
  expect answers_on_fares("It passed 4-0. Wu did not vote {reason}.") == ("yyyyX", [])
}
