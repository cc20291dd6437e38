import ./meeting/meeting { reconstruct }
import ./testing/shorthand { letters }
import ./text/roster { parse_roster }

test "the sample's votes, worked out by hand" {
  meeting = reconstruct(minutes, parse_roster(roster_text).members)
  expect letters(meeting) == [
    "yyyyyyXyy-NNy",
    "nnnnnYXnYnYYY",
    "??????X???NN-",
    "yyyyyyXyyyyy-",
    "YYYYYYXYNANN-",
    "???-??X???NNN",
    "??????X??????",
    "???-??X??????",
  ]
  expect meeting.flags.map(flag => flag.problem) == [
    :conflict(:too_many_named(:no, 3, 2)), :conflict(:too_few_members(9, 8)),
    :conflict(:named_while_absent(3)),
  ]
}
