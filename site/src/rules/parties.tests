// A party's vote is its members' vote.
import ../meeting/meeting { reconstruct }
import ../report/rows { rows_of }
import ../report/wording { explain_ballot }
import ../testing/desk { marks, with_meanings }
import ../testing/five { answers_on_fares, five, marked_on_fares, meeting_on_fares, whole_meeting }
import ../testing/shorthand { answers, graded, marked }
import ../testing/wordings { pick, those, write_names }
import ../text/roster { Member }

test "a party's members have its vote, and the rest are deduced" {
  (business, sentence) = each(
    ("The motion passed 3-2, with the Hill Towns caucus opposed.", 3),
    ("The motion passed 3-2. Hill Towns voted against.", 4),
    ("The motion passed 3-2. The Hill Towns members voted against.", 4),
  )
  meeting = meeting_on_fares(business)
  expect marked(meeting) == ("yyyNN", [], [])
  member = each(3, 4)
  expect meeting.votes[0].citations(member) == [sentence]
  expect explain_ballot(meeting.votes[0], member)
    == "The minutes name Hill Towns, their party, and not them."
}

test "a party stands wherever a name would" {
  (business, ballots) = each(
    ("The motion passed 3-2.\nAyes: Harbor Alliance, Huang\nNoes: Hill Towns", "YYYNN"),
    ("The motion failed 2-3, with the Hill Towns caucus and Councilor Huang opposed.", "yyNNN"),
    ("The motion passed unanimously, with the Hill Towns caucus abstaining.", "yyyAA"),
    ("It passed 4-1. Hill Towns and the Harbor Alliance bloc voted for it.", "YYnYY"),
    ("It passed 3-2. Ayes (3): Huang; Harbor Alliance; Noes (2): the Hill Towns party.", "YYYNN"),
    ("It passed 3-2. Voting against were the Hill Towns councilors.", "yyyNN"),
    ("It passed with three in favor and two against (Hill Towns).", "yyyNN"),
    ("It passed 3-2.\nHarbor Alliance (yes), Huang (yes), Hill Towns (no)", "YYYNN"),
    ("It failed 2-3. Huang voted against, as did Hill Towns.", "yyNNN"),
    ("It passed 3-2. Hill Towns said that fares were too high and voted against.", "yyyNN"),
    ("It passed 3-2, the Hill Towns members dissenting.", "yyyNN"),
    ("The Speaker said that the motion passed 3-2, with Hill Towns opposed.", "yyyNN"),
    ("Hill Towns voted against. Wu's motion passed 3-2.", "yyyNN"),
  )
  expect (business, marked_on_fares(business)) == (business, (ballots, [], []))
}

test "a vote by name is kept, whichever is written first" {
  (own, ballots) =
    each(("Councilor Wu abstained.", "yyyNA"), ("Councilor Wu recused himself.", "yyyNX"))
  party = "The Hill Towns caucus voted against."
  meeting = meeting_on_fares("The motion passed 3-1. {each("{party} {own}", "{own} {party}")}")
  expect answers(meeting) == (ballots, [])
  expect explain_ballot(meeting.votes[0], 4) == "The minutes say so by name."
}

expect answers_on_fares("It passed 4-1.\nAyes: Harbor Alliance, Huang, Wu\nNoes: Hill Towns")
  == ("YYYNY", [])

test "a member who is absent, or chairs without a vote, is passed over" {
  vote = "It passed 3-1, with Hill Towns opposed."
  expect answers_on_fares(each("Wu left. {vote}", "{vote}\nAbsent: Wu")) == ("yyyN-", [])
  expect answers_on_fares("Wu presided without a vote. {vote}") == ("yyyNX", [])
}

test "a party's vote is flagged if it can't be so" {
  expect answers_on_fares("It passed 4-1, with Hill Towns opposed.").1
    == [(:conflict(:too_many_named(:no, 2, 1)), 3), (:conflict(:too_few_members(4, 3)), 3)]
  expect answers_on_fares("Wu and Tsai left. It passed 3-0. Hill Towns abstained.")
    == ("???--", [(:no_room_for(:abstain), 5)])
  expect answers_on_fares("It passed 3-2. Hill Towns voted against. Hill Towns abstained.").0
    == "?????"
}

test "a part of a party gives nobody a vote" {
  sentence = each(
    "One Hill Towns member voted against.",
    "The Hill Towns caucus leader voted against.",
    "The Hill Towns caucus, except Wu, voted against.",
    "The Independent members voted against.",
    "The Green caucus voted against.",
    "There was one against (Hill Towns).",
    "The Hill Towns members opposed were Wu.",
    "Hill Towns did not vote.",
  )
  expect (sentence, answers_on_fares("The motion passed 4-1. {sentence}").0) == (sentence, "?????")
}

test "a member's party gives no vote to the others in it" {
  business = each(
    "The motion passed 4-1, with Hill Towns Councilor Wu opposed.",
    "The motion passed 4-1, with Councilor Wu (Hill Towns) opposed.",
  )
  expect (business, answers_on_fares(business).0) == (business, "yyyyN")
}

expect answers_on_fares(
  "The Finance Committee approved it 2-1, with the Hill Towns caucus opposed. The motion passed unanimously."
) == ("yyyyy", [])

test "a correction may name a party" {
  uncorrected = meeting_on_fares("The motion passed 3-2. The opposition voted against.")
  expect answers(uncorrected).0 == "?????"
  meeting = with_meanings(uncorrected, [(4, :words("Hill Towns voted against."))])
  expect answers(meeting) == ("yyyNN", []) and marks(meeting) == "?????"
  expect rows_of(meeting).all(row => row.uncorrected == "unknown")
}

test "a count may give way to a party of just as many" {
  (business, is_refused) = each(
    ("It passed 3-2. Two members voted against.", false),
    ("It passed 4-1. One member voted against.", true),
  )
  meeting = with_meanings(meeting_on_fares(business), [(4, :words("Hill Towns voted against."))])
  expect meeting.refusals.has(4) == is_refused
}

expect answers_on_fares(
  "It passed 3-2. Hill Towns voted against and walked out.\nMotion 2 passed 3-0."
) == ("yyyNN ?????", [(:unclear_attendance, 4)])

test "a party's vote passes over a member whom a flag or a hint singles out as perhaps away" {
  vote = "It passed 3-1, with Hill Towns opposed"
  business = each(
    "{vote} and Wu absent due to illness.",
    "{vote}, after Wu left.",
    "{vote}. Wu arrived.",
    "{vote}. Wu did not vote against it.",
    "Lin said that Wu had left. {vote}.",
    "Wu said he would not vote. {vote}.",
    "{vote}.\nMotion 2 was withdrawn. Wu was absent for Motion 1.",
    "{vote}. The meeting was adjourned.\nAbsent: Wu",
  )
  expect (business, answers_on_fares(business).0) == (business, "???N?")
}

expect answers_on_fares("Wu said he would not vote. It passed 4-1, with Hill Towns opposed.")
  == ("???N?", [(:no_room_for(:no_vote), 3)])

test "a member who is no longer known to be there is passed over with a note, and stays in doubt" {
  business = "Wu applauded. It passed 3-2, with Hill Towns opposed.\nMotion 2 passed unanimously."
  expect answers_on_fares(business)
    == (
      "???N? yyyy?",
      [(:passed_over(4, :no), 3), (:unconfirmed(4), 3), (:partial_list(:no, 1, 2), 4)],
    )
}

test "a party's vote passes over a member whom the roll leaves out, but with no roll they have it" {
  vote = "It passed 3-2, with Hill Towns opposed."
  expect answers(whole_meeting("Present: Lin, Chen, Huang, Tsai\n{vote}"))
    == ("???N?", [(:passed_over(4, :no), 1), (:partial_list(:no, 1, 2), 2)])
  expect answers(whole_meeting("Tsai arrived. {vote}")) == ("yyyNN", [(:only_by_party(4), 2)])
  expect answers(whole_meeting(vote)) == ("yyyNN", [])
}

expect answers_on_fares(
  "The Hill Towns caucus walked out. It passed 3-0.\nAyes: Harbor Alliance, Huang"
) == ("YYY??", [(:unclear_attendance, 3)])

test "a party's vote doesn't account for a member who stood aside from the main motion" {
  (_, flags) = answers_on_fares(
    "Wu recused himself. Lin moved an amendment. It passed unanimously, with Hill Towns abstaining. The motion passed 4-0."
  )
  expect flags == [(:unclear_voters, 3)]
}

test "a list may have a party on a line of its own" {
  party = each("Hill Towns", "the Hill Towns caucus", "Hill Towns members")
  noes = each(
    "\n{party}\nHuang",
    "\n- Huang\n- {party}",
    "\n1. {party}\n\n2. Councilor Huang.",
    " {party}\nHuang",
    " Huang\n{party}",
  )
  meeting =
    meeting_on_fares("It failed 2-3.\nNoes:{noes}\nAyes:\nHarbor Alliance\nThe Mayor spoke.")
  expect (noes, marked(meeting)) == (noes, ("YYNNN", [], []))
  expect [0, 2, 3].map(member => meeting.votes[0].citations(member)) == [[5], [4], [4]]
}

expect answers_on_fares("It passed 3-2.\nAyes: Huang, Harbor\nAlliance") == ("YYYnn", [])

test "a party's name over some of its members gives the others no vote" {
  noes = "Noes:{each(" ", "\n")}Hill Towns\n{each("Wu", "- Councilor Wu", "(except Tsai)")}"
  expect answers_on_fares("It passed 4-1.\n{noes}") == ("?????", [(:unknown_name("Hill Towns"), 4)])
}

test "a party's name on a line of its own may be a heading" {
  (business, sentences) = each(
    ("Present: Lin, Chen, Huang\nHill Towns\nTsai", 5),
    ("It passed 4-1.\nNoes: Wu\nHill Towns\n\nThe Mayor spoke.", 6),
  )
  meeting = meeting_on_fares(business)
  expect meeting.readings.size == sentences
    and meeting.readings.any(reading => reading.sentence.text == "Hill Towns")
}

test "a correction to one member's departure leaves the party's vote with the other" {
  uncorrected =
    meeting_on_fares("Councilor Wu exited. The motion passed 3-1, with Hill Towns opposed.")
  meeting = with_meanings(uncorrected, [(3, :words("Wu left."))])
  expect answers(meeting) == ("yyyN-", [])

  rows = rows_of(meeting)
  expect rows.map(row => row.uncorrected) == ["unknown", "unknown", "unknown", "", "unknown"]
  expect rows.all(row => row.corrections == ["3: “Wu left.”"])
}

// A party's vote doesn't go to a member whom the minutes give a reason of their own to be away.

const three_to_one = "The motion passed 3-1, with Hill Towns opposed."

test "a member who is underlined by name, or left off the roll, is passed over with a note" {
  meeting = each(
    meeting_on_fares("Councilor Wu stormed out. {three_to_one}"),
    whole_meeting("Present: Lin, Chen, Huang, Tsai\nMotion 1: Bus fares\n{three_to_one}"),
  )
  expect answers(meeting).0 == "???N?"
  expect meeting.flags is [flag]
    and flag.problem.severity == :note
    and flag.message(meeting.members).contains("Wu Tsung-han")
}

test "a party's vote passes over a member who only arrives later" {
  minutes = """
    Four members were present.
    Motion 1: Bus fares
    The motion passed, with Hill Towns opposed.
    Motion 2: Parks
    Councilor Wu arrived late.
    """
  expect answers(whole_meeting(minutes)).0 == "???N?"
}

expect answers(
  whole_meeting("Motion 1: Bus fares\nThe motion passed 3-2, with Hill Towns opposed.")
) == ("yyyNN", [])

// `@` stands for the vote, and WHO for the member. NAMES are the other four.
const ways_to_be_away: List<Text> = [
  "All members were present. WHO slipped away. @",
  "All members were present. @ WHO was not in the room for the vote.",
  "All members were present. WHO slipped away. Hill Towns protested. @",
  "All members were present. Hill Towns protested. WHO slipped away. @",
  "All members were present. WHO slipped away. WHO seconded the motion. @",
  "WHO slipped away. @",
  "WHO sent word of an illness. All other members were present. @",
  "Present: NAMES\n@",
  "Present: NAMES\nHill Towns protested. @",
  "NAMES were present. @",
  "@\nPresent: NAMES",
  "All members were present. The meeting recessed.\nPresent: NAMES\n@",
  "@\nMotion 2: Parks\nWHO arrived.",
  "Four members were present. @\nMotion 2: Parks\nThe Mayor spoke. WHO entered the chamber.",
]

const party_votes: List<Text> = [
  "Motion 1 passed 3-1, with Hill Towns opposed.",
  "The Hill Towns caucus voted against. The motion passed 3-1.",
  "Motion 1 passed 3-1.\nNoes: Hill Towns\n",
  "Motion 1 passed 3-1, the Hill Towns members dissenting.",
]

fn write_minutes(pattern: Str, member: Int, party_vote: Str) -> Text {
  pattern
    .replace("@", party_vote)
    .replace("WHO", write_names([member], true))
    .replace("NAMES", write_names([0, 1, 2, 7 - member], false))
}

test "however a member was away, only the other has the vote, and a true tally is no contradiction" {
  (member, ballots) = each((3, "????N"), (4, "???N?"))
  minutes = write_minutes(each(ways_to_be_away), member, each(party_votes))
  meeting = whole_meeting(minutes)
  expect (minutes, answers(meeting).0, meeting.votes[0].is_contradicted())
    == (minutes, ballots, false)
  expect meeting.votes[0].flags.any(
    flag => flag.message(meeting.members).contains(five[member].name)
  )
}

test "however a member was away, a tally that has their whole party is no contradiction" {
  party_vote = each(party_votes).replace("3-1", "3-2")
  minutes = write_minutes(each(ways_to_be_away), 4, party_vote)
  expect (minutes, whole_meeting(minutes).votes[0].is_contradicted()) == (minutes, false)
}

test "a member who has been seen since they were away has their party's vote" {
  pattern = each(
    "All members were present. WHO slipped away. WHO returned. @",
    "All members were present. WHO slipped away. The Mayor spoke. All members were present. @",
    "Present: NAMES\nWHO arrived. @",
    "Present: NAMES\nPresent: WHO\n@",
    "Present: NAMES\nAll other members were present. @",
    "Present: NAMES\nMotion 2 failed, with WHO in favor.\nMotion 1: Fares\n@",
    "@\nMotion 2: Parks\nWHO left. WHO returned.",
    "@\nThe meeting was adjourned. The next one opened. WHO arrived.",
    "Present: NAMES\nThe meeting was adjourned. @",
  )
  minutes = write_minutes(pattern, 4, each(party_votes).replace("3-1", "3-2"))
  expect (minutes, answers(whole_meeting(minutes)).0.ends_with("yyyNN")) == (minutes, true)
}

test "a member who is off the roll has their party's vote once they've been named as voting" {
  minutes = """
    Present: Lin, Chen, Huang, Tsai
    Motion 1: Bus fares
    The motion passed 4-1, with Wu opposed.
    Motion 2: Parks
    The motion passed 3-2, with Hill Towns opposed.
    Motion 3: Roads
    The motion passed unanimously.
    """
  expect answers(whole_meeting(minutes)) == ("yyyyN yyyNN yyyy?", [(:only_by_party(4), 5)])
}

test "a party's vote passes over a member whose absence for one vote has ended" {
  business = """
    Councilor Wu was absent for this vote. The motion passed unanimously.
    Motion 2: Parks
    {three_to_one}
    """
  expect answers_on_fares(business) == ("yyyy- ???N?", [(:passed_over(4, :no), 3)])
}

test "a list that's short only of a member who was passed over is unclear, and no contradiction" {
  meeting = meeting_on_fares("Councilor Wu stormed out. The motion passed 3-2.\nNoes: Hill Towns")
  expect answers(meeting) == ("???N?", [(:unclear_voters, 5), (:passed_over(4, :no), 3)])
  expect marked(meeting).2 == [3]
}

// A party's vote comes to the same as its members' names, typed out by hand.

table Side | verb: Str        | state: Str   | label: Str {
  yes      | "voted in favor" | "in favor"   | "Ayes"
  no       | "voted against"  | "opposed"    | "Noes"
  abstain  | "abstained"      | "abstaining" | "Abstaining"
}

type Allegiance = first | second | independent
type Part = follows | strays(Side) | absent | chairs
type Councilor { allegiance: Allegiance, part: Part }
type Caucus { side: Side, noun: u8, has_article: Bool, style: u8 }

const party_names: List<(Text, Text)> = [
  ("Harbor Alliance", "Hill Towns"),
  ("Hill Towns", "Hill Towns United"),
  ("Left Alliance for Progress", "Taiwan People's Party"),
  ("KMT", "One Island Committee"),
  ("民進黨", "Wu Valley League"),
]

fn write_vote(voters: Str, side: Side, style: u8) -> Text {
  pick(
    [
      "Then {voters} {side.verb}.",
      "The vote was taken, with {voters} {side.state}.",
      "{side.label}: {voters}",
      "{side.label}:\n- {voters}",
    ],
    style,
  )
}

test "a party's vote is that of each member who could cast it and has none by name" (
  councilors: [Councilor; 5],
  caucuses: [Caucus; 2],
  names: u8,
  are_names_first: Bool,
  miscount: Bool,
) {
  (first, second) = party_names[Int(names) % party_names.size]
  parties: List<Text> = [first, second, "Independent"]
  members =
    List.filled_by(5, at => Member { ..five[at], party: parties[Int(councilors[at].allegiance)] })

  var opening = "All members were present.", own = "", cast = List<Side>()
  var follows = List.filled(5, false)
  chair = councilors.find_where(councilor => councilor.part == :chairs)
  for at, Councilor { allegiance, part } in councilors {
    name = write_names([at], true)
    if part == :absent {
      opening.add(" {name} left.")
    } else if chair == at {
      opening.add(" {name} presided without a vote.")
    } else if part is :strays(side) {
      own.add("{name} {side.verb}.\n")
      cast.push(side)
    } else {
      follows[at] = true
      cast.push(caucuses.get(Int(allegiance))?.side else :yes)
    }
  }

  var by_party = "", by_name = "", party_of = Map<Int, Text>()
  for party, caucus in caucuses {
    voters = those(List.filled_by(5, at => follows[at] and Int(councilors[at].allegiance) == party))
    if voters.is_empty() { continue }
    noun = pick(["", " caucus", " party", " bloc", " members", " councilors"], caucus.noun)
    words = "{if caucus.has_article { "the " } else { "" }}{parties[party]}{noun}"
    by_party.add("{write_vote(words, caucus.side, caucus.style)}\n")
    by_name.add("{write_vote(write_names(voters, true), caucus.side, caucus.style)}\n")
    for voter in voters { party_of[voter] = parties[party] }
  }

  yes = cast.count(side => side == :yes) + if miscount { 1 } else { 0 }
  no = cast.count(side => side == :no)
  start =
    "{opening}\nMotion 1: Bus fares\nIt {if yes > no { "passed" } else { "failed" }} {yes}-{no}.\n"
  (before, after) = if are_names_first { (start + own, "") } else { (start, own) }
  minutes = before + by_party + after
  meeting = reconstruct(minutes, members)
  expect (minutes, graded(meeting))
    == (minutes, graded(reconstruct(before + by_name + after, members)))

  [vote] = meeting.votes else panic("there's one vote")
  for member in 0..5 {
    evidence = explain_ballot(vote, member)
    if party_of.get(member) is some(party) {
      expect evidence == "The minutes name {party}, their party, and not them."
      expect meeting.sentence_text(vote.citations(member)[0]).contains(party)
    } else {
      expect not evidence.contains("party")
    }
  }
}
