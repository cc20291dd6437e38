// A description or a reason in a list of names drops nobody from it.
import ./five { marked }
import ./party_votes { party_meeting, whole_meeting }

const unanimous = "The motion passed unanimously."

test "a list goes on past a description or a reason" {
  (business, ballots) = each(
    ("Councilor Lin and independent Councilor Huang left. {unanimous}", "-y-yy"),
    ("Councilor Tsai of Hill Towns and Councilor Wu left. {unanimous}", "yyy--"),
    ("{unanimous}\nAbsent: Tsai, on sick leave; Wu, on official business", "yyy--"),
    ("{unanimous}\nAbsent: Tsai [ill], Wu [abroad]", "yyy--"),
    ("{unanimous}\nAbsent: Tsai/Wu", "yyy--"),
    ("{unanimous} Councilor Tsai, of Hill Towns, and Councilor Wu abstained.", "yyyAA"),
  )
  expect (business, marked(party_meeting(business))) == (business, (ballots, [], []))
}

test "so do the exceptions to a roll" {
  opening = "All members were present except Councilor Tsai of Hill Towns and Councilor Wu."
  expect marked(whole_meeting("{opening}\nMotion 1: Bus fares\n{unanimous}")) == ("yyy--", [], [])
}
