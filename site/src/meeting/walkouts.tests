// A sentence that names a party, and gave the reader nothing, may have taken it out of the room.
import ../correcting/desk { with_meanings }
import ./five { marked }
import ./party_votes { party_meeting }

const unanimous = "The motion passed unanimously."

test "“unanimously” gives no vote to a caucus that may have walked out" {
  sentence = each(
    "The Hill Towns caucus stormed out.",
    "The Hill Towns caucus staged a walkout.",
    "The Hill Towns caucus withdrew from the meeting.",
    "Some Hill Towns members stormed out.",
  )
  meeting = party_meeting("{sentence} {unanimous}")
  expect marked(meeting) == ("yyy??", [(:note, 3), (:note, 3)], [3])
  expect marked(with_meanings(meeting, [(3, :nothing)])) == ("yyyyy", [], [])
}

expect marked(party_meeting("The Hill Towns caucus spoke against the motion. {unanimous}"))
  == ("yyyyy", [], [])

expect marked(party_meeting("Hill Towns Councilor Wu stormed out. {unanimous}"))
  == ("yyyy?", [(:note, 3)], [3])

expect marked(party_meeting("The Hill Towns caucus said it would abstain. {unanimous}"))
  == ("?????", [(:unclear, 3)], [])

test "the party's vote is still its members', and ends the doubt" {
  business = """
    The Hill Towns caucus protested. The motion passed 3-2, with Hill Towns opposed.
    Motion 2 passed unanimously.
    """
  expect marked(party_meeting(business)) == ("yyyNN yyyyy", [], [3])
}
