// Events are taken as they're written, but nothing is deduced where the clock says otherwise.
import ./five { five, graded, graded_on_fares }
import ./flags { Severity }
import ./meeting { reconstruct }

fn after_late_arrival(time: Str) -> (Text, List<(Severity, Int)>) {
  minutes = """
    All members were present except Councilor Wu.
    Councilor Wu arrived at 11:00.
    Motion 1: Bus fares
    At {time} the motion passed unanimously.
    """
  graded(reconstruct(minutes, five))
}

test after_late_arrival {
  "10:00"     => ("?????", [(:unclear, 2)])
  "11:00"     => ("yyyyy", [])
  "1:30"      => ("yyyyy", [])
  "1:30 p.m." => ("yyyyy", [])
}

test "a departure that's written below a later vote flags that vote, and stays in its place" {
  business = """
    At 11:00 the motion passed unanimously.
    Motion 2: Parks
    Councilor Wu left at 10:00. The motion passed unanimously.
    """
  expect graded_on_fares(business) == ("????? yyyy-", [(:unclear, 5)])
}
