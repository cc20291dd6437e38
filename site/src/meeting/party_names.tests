// A party's vote comes to the same as its members' names, typed out by hand.
import ../report/wording { explain_ballot }
import ../testing/five { five }
import ../testing/shorthand { graded }
import ../testing/wordings { pick, those, write_names }
import ../text/roster { Member }
import ./meeting { reconstruct }

table Side | verb: Str        | state: Str   | label: Str {
  yes      | "voted in favor" | "in favor"   | "Ayes"
  no       | "voted against"  | "opposed"    | "Noes"
  abstain  | "abstained"      | "abstaining" | "Abstaining"
}

type Allegiance = first | second | independent
type Part = follows | strays(Side) | absent | chairs
type Councilor { allegiance: Allegiance, part: Part }
type Caucus { side: Side, noun: u8, has_article: Bool, style: u8 }

const party_names: List<(Text, Text)> = [
  ("Harbor Alliance", "Hill Towns"),
  ("Hill Towns", "Hill Towns United"),
  ("Left Alliance for Progress", "Taiwan People's Party"),
  ("KMT", "One Island Committee"),
  ("民進黨", "Wu Valley League"),
]

fn write_vote(voters: Str, side: Side, style: u8) -> Text {
  pick(
    [
      "Then {voters} {side.verb}.",
      "The vote was taken, with {voters} {side.state}.",
      "{side.label}: {voters}",
      "{side.label}:\n- {voters}",
    ],
    style,
  )
}

test "a party's vote is that of each member who could cast it and has none by name" (
  councilors: [Councilor; 5],
  caucuses: [Caucus; 2],
  names: u8,
  are_names_first: Bool,
  miscount: Bool,
) {
  (first, second) = party_names[Int(names) % party_names.size]
  parties: List<Text> = [first, second, "Independent"]
  members =
    List.filled_by(5, at => Member { ..five[at], party: parties[Int(councilors[at].allegiance)] })

  var opening = "All members were present.", own = "", cast = List<Side>()
  var follows = List.filled(5, false)
  chair = councilors.find_where(councilor => councilor.part == :chairs)
  for at, Councilor { allegiance, part } in councilors {
    name = write_names([at], true)
    if part == :absent {
      opening.add(" {name} left.")
    } else if chair == at {
      opening.add(" {name} presided without a vote.")
    } else if part is :strays(side) {
      own.add("{name} {side.verb}.\n")
      cast.push(side)
    } else {
      follows[at] = true
      cast.push(caucuses.get(Int(allegiance))?.side else :yes)
    }
  }

  var by_party = "", by_name = "", party_of = Map<Int, Text>()
  for party, caucus in caucuses {
    voters = those(List.filled_by(5, at => follows[at] and Int(councilors[at].allegiance) == party))
    if voters.is_empty() { continue }
    noun = pick(["", " caucus", " party", " bloc", " members", " councilors"], caucus.noun)
    words = "{if caucus.has_article { "the " } else { "" }}{parties[party]}{noun}"
    by_party.add("{write_vote(words, caucus.side, caucus.style)}\n")
    by_name.add("{write_vote(write_names(voters, true), caucus.side, caucus.style)}\n")
    for voter in voters { party_of[voter] = parties[party] }
  }

  yes = cast.count(side => side == :yes) + if miscount { 1 } else { 0 }
  no = cast.count(side => side == :no)
  start =
    "{opening}\nMotion 1: Bus fares\nIt {if yes > no { "passed" } else { "failed" }} {yes}-{no}.\n"
  (before, after) = if are_names_first { (start + own, "") } else { (start, own) }
  minutes = before + by_party + after
  meeting = reconstruct(minutes, members)
  expect (minutes, graded(meeting))
    == (minutes, graded(reconstruct(before + by_name + after, members)))

  [vote] = meeting.votes else panic("there's one vote")
  for member in 0..5 {
    evidence = explain_ballot(vote, member)
    if party_of.get(member) is some(party) {
      expect evidence == "The minutes name {party}, their party, and not them."
      expect meeting.sentence_text(vote.citations(member)[0]).contains(party)
    } else {
      expect not evidence.contains("party")
    }
  }
}
