// "All members were present" and "all other members were present" are roll calls.
import ./five { five, graded, graded_on_fares }
import ./meeting { reconstruct }

const unanimous = "The motion passed unanimously."

test "the other members are placed, and a later roll call ends a walkout" {
  minutes = """
    Councilor Wu was absent. All other members were present.
    Motion 1: Bus fares
    {unanimous}
    Motion 2: Parks
    The opposition caucus walked out. {unanimous}
    The meeting recessed. All members were present.
    Motion 3: Roads
    {unanimous}
    """
  expect graded(reconstruct(minutes, five)) == ("yyyy- ????- yyyy-", [(:unclear, 6)])
}

test "it ends the doubt from an underlined sentence, or from an absence for one vote" {
  (doubt, first) = each(("Wu exited.", "yyyy?"), ("Wu was absent for this vote.", "yyyy-"))
  business = "{doubt} {unanimous} All members were present.\nMotion 2: Parks\n{unanimous}"
  expect graded_on_fares(business).0 == "{first} yyyyy"
}
