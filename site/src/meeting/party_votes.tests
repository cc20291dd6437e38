// A party's vote is its members' vote.
import ../report/rows { rows_of }
import ../report/wording { explain_ballot }
import ../testing/desk { marks, with_meanings }
import ../testing/five { answers_on_fares, marked_on_fares, meeting_on_fares, whole_meeting }
import ../testing/shorthand { answers, marked }

test "a party's members have its vote, and the rest are deduced" {
  (business, sentence) = each(
    ("The motion passed 3-2, with the Hill Towns caucus opposed.", 3),
    ("The motion passed 3-2. Hill Towns voted against.", 4),
    ("The motion passed 3-2. The Hill Towns members voted against.", 4),
  )
  meeting = meeting_on_fares(business)
  expect marked(meeting) == ("yyyNN", [], [])
  member = each(3, 4)
  expect meeting.votes[0].citations(member) == [sentence]
  expect explain_ballot(meeting.votes[0], member)
    == "The minutes name Hill Towns, their party, and not them."
}

test "a party stands wherever a name would" {
  (business, ballots) = each(
    ("The motion passed 3-2.\nAyes: Harbor Alliance, Huang\nNoes: Hill Towns", "YYYNN"),
    ("The motion failed 2-3, with the Hill Towns caucus and Councilor Huang opposed.", "yyNNN"),
    ("The motion passed unanimously, with the Hill Towns caucus abstaining.", "yyyAA"),
    ("It passed 4-1. Hill Towns and the Harbor Alliance bloc voted for it.", "YYnYY"),
    ("It passed 3-2. Ayes (3): Huang; Harbor Alliance; Noes (2): the Hill Towns party.", "YYYNN"),
    ("It passed 3-2. Voting against were the Hill Towns councilors.", "yyyNN"),
    ("It passed with three in favor and two against (Hill Towns).", "yyyNN"),
    ("It passed 3-2.\nHarbor Alliance (yes), Huang (yes), Hill Towns (no)", "YYYNN"),
    ("It failed 2-3. Huang voted against, as did Hill Towns.", "yyNNN"),
    ("It passed 3-2. Hill Towns said that fares were too high and voted against.", "yyyNN"),
    ("It passed 3-2, the Hill Towns members dissenting.", "yyyNN"),
    ("The Speaker said that the motion passed 3-2, with Hill Towns opposed.", "yyyNN"),
    ("Hill Towns voted against. Wu's motion passed 3-2.", "yyyNN"),
  )
  expect (business, marked_on_fares(business)) == (business, (ballots, [], []))
}

test "a vote by name is kept, whichever is written first" {
  (own, ballots) =
    each(("Councilor Wu abstained.", "yyyNA"), ("Councilor Wu recused himself.", "yyyNX"))
  party = "The Hill Towns caucus voted against."
  meeting = meeting_on_fares("The motion passed 3-1. {each("{party} {own}", "{own} {party}")}")
  expect answers(meeting) == (ballots, [])
  expect explain_ballot(meeting.votes[0], 4) == "The minutes say so by name."
}

expect answers_on_fares("It passed 4-1.\nAyes: Harbor Alliance, Huang, Wu\nNoes: Hill Towns")
  == ("YYYNY", [])

test "a member who is absent, or chairs without a vote, is passed over" {
  vote = "It passed 3-1, with Hill Towns opposed."
  expect answers_on_fares(each("Wu left. {vote}", "{vote}\nAbsent: Wu")) == ("yyyN-", [])
  expect answers_on_fares("Wu presided without a vote. {vote}") == ("yyyNX", [])
}

test "a party's vote is flagged if it can't be so" {
  expect answers_on_fares("It passed 4-1, with Hill Towns opposed.").1
    == [(:conflict(:too_many_named(:no, 2, 1)), 3), (:conflict(:too_few_members(4, 3)), 3)]
  expect answers_on_fares("Wu and Tsai left. It passed 3-0. Hill Towns abstained.")
    == ("???--", [(:no_room_for(:abstain), 5)])
  expect answers_on_fares("It passed 3-2. Hill Towns voted against. Hill Towns abstained.").0
    == "?????"
}

test "a part of a party gives nobody a vote" {
  sentence = each(
    "One Hill Towns member voted against.",
    "The Hill Towns caucus leader voted against.",
    "The Hill Towns caucus, except Wu, voted against.",
    "The Independent members voted against.",
    "The Green caucus voted against.",
    "There was one against (Hill Towns).",
    "The Hill Towns members opposed were Wu.",
    "Hill Towns did not vote.",
  )
  expect (sentence, answers_on_fares("The motion passed 4-1. {sentence}").0) == (sentence, "?????")
}

test "a member's party gives no vote to the others in it" {
  business = each(
    "The motion passed 4-1, with Hill Towns Councilor Wu opposed.",
    "The motion passed 4-1, with Councilor Wu (Hill Towns) opposed.",
  )
  expect (business, answers_on_fares(business).0) == (business, "yyyyN")
}

expect answers_on_fares(
  "The Finance Committee approved it 2-1, with the Hill Towns caucus opposed. The motion passed unanimously."
) == ("yyyyy", [])

test "a correction may name a party" {
  uncorrected = meeting_on_fares("The motion passed 3-2. The opposition voted against.")
  expect answers(uncorrected).0 == "?????"
  meeting = with_meanings(uncorrected, [(4, :words("Hill Towns voted against."))])
  expect answers(meeting) == ("yyyNN", []) and marks(meeting) == "?????"
  expect rows_of(meeting).all(row => row.uncorrected == "unknown")
}

test "a count may give way to a party of just as many" {
  (business, is_refused) = each(
    ("It passed 3-2. Two members voted against.", false),
    ("It passed 4-1. One member voted against.", true),
  )
  meeting = with_meanings(meeting_on_fares(business), [(4, :words("Hill Towns voted against."))])
  expect meeting.refusals.has(4) == is_refused
}

expect answers_on_fares(
  "It passed 3-2. Hill Towns voted against and walked out.\nMotion 2 passed 3-0."
) == ("yyyNN ?????", [(:unclear_attendance, 4)])

test "nor is a member credited whom the minutes single out as perhaps away" {
  vote = "It passed 3-1, with Hill Towns opposed"
  business = each(
    "{vote} and Wu absent due to illness.",
    "{vote}, after Wu left.",
    "{vote}. Wu arrived.",
    "{vote}. Wu did not vote against it.",
    "Lin said that Wu had left. {vote}.",
    "Wu said he would not vote. {vote}.",
    "{vote}.\nMotion 2 was withdrawn. Wu was absent for Motion 1.",
    "{vote}. The meeting was adjourned.\nAbsent: Wu",
  )
  expect (business, answers_on_fares(business).0) == (business, "???N?")
}

expect answers_on_fares("Wu said he would not vote. It passed 4-1, with Hill Towns opposed.")
  == ("???N?", [(:no_room_for(:no_vote), 3)])

test "a member who is no longer known to be there is passed over with a note, and stays in doubt" {
  business = "Wu applauded. It passed 3-2, with Hill Towns opposed.\nMotion 2 passed unanimously."
  expect answers_on_fares(business)
    == (
      "???N? yyyy?",
      [(:passed_over(4, :no), 3), (:unconfirmed(4), 3), (:partial_list(:no, 1, 2), 4)],
    )
}

test "so is one whom the roll leaves out, but with no roll they have the vote" {
  vote = "It passed 3-2, with Hill Towns opposed."
  expect answers(whole_meeting("Present: Lin, Chen, Huang, Tsai\n{vote}"))
    == ("???N?", [(:passed_over(4, :no), 1), (:partial_list(:no, 1, 2), 2)])
  expect answers(whole_meeting("Tsai arrived. {vote}")) == ("yyyNN", [(:only_by_party(4), 2)])
  expect answers(whole_meeting(vote)) == ("yyyNN", [])
}

expect answers_on_fares(
  "The Hill Towns caucus walked out. It passed 3-0.\nAyes: Harbor Alliance, Huang"
) == ("YYY??", [(:unclear_attendance, 3)])

test "a party's vote doesn't account for a member who stood aside from the main motion" {
  (_, flags) = answers_on_fares(
    "Wu recused himself. Lin moved an amendment. It passed unanimously, with Hill Towns abstaining. The motion passed 4-0."
  )
  expect flags == [(:unclear_voters, 3)]
}

test "a list may have a party on a line of its own" {
  party = each("Hill Towns", "the Hill Towns caucus", "Hill Towns members")
  noes = each(
    "\n{party}\nHuang",
    "\n- Huang\n- {party}",
    "\n1. {party}\n\n2. Councilor Huang.",
    " {party}\nHuang",
    " Huang\n{party}",
  )
  meeting =
    meeting_on_fares("It failed 2-3.\nNoes:{noes}\nAyes:\nHarbor Alliance\nThe Mayor spoke.")
  expect (noes, marked(meeting)) == (noes, ("YYNNN", [], []))
  expect [0, 2, 3].map(member => meeting.votes[0].citations(member)) == [[5], [4], [4]]
}

expect answers_on_fares("It passed 3-2.\nAyes: Huang, Harbor\nAlliance") == ("YYYnn", [])

test "a party's name over some of its members gives the others no vote" {
  noes = "Noes:{each(" ", "\n")}Hill Towns\n{each("Wu", "- Councilor Wu", "(except Tsai)")}"
  expect answers_on_fares("It passed 4-1.\n{noes}") == ("?????", [(:unknown_name("Hill Towns"), 4)])
}

test "a party's name on a line of its own may be a heading" {
  (business, sentences) = each(
    ("Present: Lin, Chen, Huang\nHill Towns\nTsai", 5),
    ("It passed 4-1.\nNoes: Wu\nHill Towns\n\nThe Mayor spoke.", 6),
  )
  meeting = meeting_on_fares(business)
  expect meeting.readings.size == sentences
    and meeting.readings.any(reading => reading.sentence.text == "Hill Towns")
}

test "a correction to one member's departure leaves the party's vote with the other" {
  uncorrected =
    meeting_on_fares("Councilor Wu exited. The motion passed 3-1, with Hill Towns opposed.")
  meeting = with_meanings(uncorrected, [(3, :words("Wu left."))])
  expect answers(meeting) == ("yyyN-", [])

  rows = rows_of(meeting)
  expect rows.map(row => row.uncorrected) == ["unknown", "unknown", "unknown", "", "unknown"]
  expect rows.all(row => row.corrections == ["3: “Wu left.”"])
}
