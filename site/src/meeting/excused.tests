// An absence for one vote says nothing of the votes after it.
import ./five { graded_on_fares }

const unanimous = "The motion passed unanimously."
const first_motion = "Councilor Wu was absent for this vote. {unanimous}\nMotion 2: Parks"

test "a member who is absent for one vote is unknown in the next" {
  expect graded_on_fares("{first_motion}\n{unanimous}") == ("yyyy- yyyy?", [(:note, 3)])
}

test "and may be named in it" {
  expect graded_on_fares("{first_motion}\nThe motion passed 4-1, with Councilor Wu opposed.")
    == ("yyyy- yyyyN", [])
}

expect graded_on_fares("{unanimous}\nAbsent for this vote: Wu") == ("yyyy-", [])
