// The everyday business of a meeting costs nobody a vote, and places nobody.
import ./five { five, marked, marked_on_fares }
import ./meeting { reconstruct }

const unanimous = "The motion passed unanimously."

test "everyday business isn't underlined" {
  business = """
    Councilor Chen seconded the motion. Councilor Wu expressed concern about staffing.
    Councilor Tsai Ya-ting suggested a trial period. The Mayor answered Councilor Huang.
    Speaker Lin put the motion to a vote. {unanimous}
    """
  expect marked_on_fares(business) == ("yyyyy", [], [])
}

test "an absent member may co-sign a motion" {
  minutes = """
    All members were present except Councilor Wu.
    Motion 1: Bus fares
    Proposer: Lin Mei-hua
    Co-signers:{each(" Chen Kuan-yu, Wu Tsung-han", "\nChen Kuan-yu\nWu Tsung-han")}
    {unanimous}
    """
  expect marked(reconstruct(minutes, five)) == ("yyyy-", [], [])
}

test "any other deed still costs a vote, and debate doesn't bring it back" {
  business = each(
    "Councilor Wu criticized the plan and exited.",
    "Councilor Wu requested leave.",
    "Councilor Wu stated that he had to go.",
    "Councilor Wu exited the chamber. Councilor Wu seconded the motion.",
  )
  (ballots, flags, _) = marked_on_fares("{business} {unanimous}")
  expect (ballots, flags) == ("yyyy?", [(:note, 3)])
}
