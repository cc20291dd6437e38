// "Three votes against two" gives both sides.
import ../report/wording { tally_text }
import ./five { answers }
import ./flags { Problem }
import ./party_votes { party_meeting }

fn counted(business: Str) -> (Text, Text, List<Problem>) {
  meeting = party_meeting(business)
  (ballots, flags) = answers(meeting)
  (tally_text(meeting.votes[0]), ballots, flags.map(((problem, _)) => problem))
}

expect counted("The motion passed by three votes against two, with Tsai and Wu opposed.")
  == ("3 in favor, 2 against", "yyyNN", [])
