// What a member says in debate is no record of a vote or a result.
import ../reading/statements { Outcome }
import ./shorthand { letter }
import ./party_votes { party_meeting }

// Each vote's letters and its result.
fn votes_in(business: Str) -> List<(Text, Outcome?)> {
  party_meeting(business).votes
    .map(vote => (vote.reckoning.ballots.map(letter).join(""), vote.record.outcome))
}

test votes_in {
  "Councilor Lin pointed out that Councilor Wu voted against the last fare rise. The motion passed 4-1."          => [("?????", :passed)]
  "Councilor Lin inquired whether Councilor Wu voted against. The motion passed 4-1."                             => [("?????", :passed)]
  "Councilor Lin commented that the Hill Towns caucus voted against the last fare rise. The motion passed 3-2."   => [("?????", :passed)]
  "Councilor Lin suggested that Councilor Wu abstain, but he refused. The motion passed unanimously."             => [("?????", :passed)]
  "Councilor Lin criticized the motion, which failed to cover students. The motion passed 4-1, with Lin opposed." => [("Nyyyy", :passed)]
  "Councilor Lin criticized the motion and voted against it. The motion passed 4-1."                              => [("Nyyyy", :passed)]
  "Councilor Lin pointed out that a similar motion passed 4-1 in 2019. The motion failed 2-3."                    => [("?????", :failed)]
  "Councilor Chen seconded the motion, which passed 4-1, with Wu opposed."                                        => [("yyyyN", :passed)]
}
