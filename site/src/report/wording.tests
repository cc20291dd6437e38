import ../testing/five { meeting_on_fares }

fn explained(business: Str, member: Int) -> Text {
  explain_ballot(meeting_on_fares(business).votes[0], member)
}

// Lin is member 0, and Wu is member 4.
test explained {
  "It passed 4-1, with Wu opposed.", 4          => "The minutes say so by name."
  "It passed 4-1, with Wu opposed.", 0          => "The tally has 4 in favor without a name, and 4 other members could have voted. That leaves one possibility."
  "It passed 4-1.", 0                           => "The tally has 4 in favor and 1 against without a name, and 5 other members could have voted. That leaves more than one possibility."
  "It passed 1-0-0, with Wu in favor.", 0       => "The tally has no votes without a name, and 4 other members could have voted. That leaves one possibility."
  "It passed unanimously.", 0                   => "The vote was unanimous, so each unnamed member known to be in the room voted in favor."
  "It passed without objection.", 0             => "No votes were counted, so nothing can be deduced."
  "Wu left. It passed 4-0.", 4                  => "The minutes have this member out of the room when the vote was taken."
  "Wu left. It passed 3-1, with Wu opposed.", 4 => "The minutes contradict themselves about this member, so no vote is credited."
  "It passed 6-0.", 0                           => "The minutes contradict themselves, so nothing is deduced."
  "One member left. It passed 5-0.", 0          => "Nothing is deduced while part of the record is unclear."
}
