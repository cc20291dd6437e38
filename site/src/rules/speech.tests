// What someone says is no record, unless it's a result that the chair announces.
import ../meeting/flags { Severity }
import ../reading/statements { Outcome }
import ../testing/five { answers_on_fares, ballots_on_fares, marked_on_fares, meeting_on_fares }
import ../testing/shorthand { letter }

// What follows "said" or "moved that" is no record, but it may show that a deduction is unsafe.

test "a member who is said to have stood aside isn't given a Yes" {
  business = each(
    "It passed unanimously. The Speaker noted that Wu abstained.",
    "It passed unanimously. Wu asked to be recorded as opposed.",
    "Wu, who argued against it, abstained. It passed unanimously.",
    "Lin said the plan was sound, and Wu recused himself. It passed unanimously.",
  )
  expect answers_on_fares(business).0 == "?????"
}

test "a member who left in the sentence that moves the question isn't given a Yes" {
  business = "Lin moved that fares be cut, after which Wu left. It passed unanimously."
  expect answers_on_fares(business) == ("?????", [(:unclear_attendance, 3)])
}

expect answers_on_fares("The Mayor replied, and the opposition walked out. It passed unanimously.")
  == ("?????", [(:unclear_attendance, 3)])

const lead_ins: List<Text> = [
  "The Speaker noted that",
  "Lin said the plan was sound, and",
  "After the Mayor replied,",
  "Lin said it was not sound and",
  "Lin moved that fares be cut, after which",
  "Lin moved that fares be cut and",
]

test "whatever leads up to it, a member who stood aside or left gets no Yes" {
  deed = each("abstained", "recused himself", "did not vote", "left", "walked out")
  (who, tally) = (each("Councilor Wu", "two members", "the opposition"), each("unanimously", "5-0"))
  business = "{each(lead_ins)} {who} {deed}. It passed {tally}."
  (ballots, flags) = answers_on_fares(business)
  expect (business, ballots.ends_with("y"), flags.is_empty()) == (business, false, false)
}

test "a member's own account of a vote is never overruled by a deduction" {
  account = each("said he had", "explained that she", "asked that it be noted that he")
  deed = each("abstained", "voted against", "did not vote")
  business = "Lin left. It passed 3-1, with Tsai opposed. Wu {account} {deed}."
  expect (business, answers_on_fares(business).0) == (business, "-??N?")
}

test "talk that agrees with the record, or is only debate, holds back nothing" {
  (business, ballots) = each(
    ("It passed 4-1, with Wu opposed. Wu said he had voted against it.", "yyyyN"),
    ("It passed unanimously, with Wu abstaining. Wu explained that he abstained.", "yyyyA"),
    ("Wu said he opposed the motion. It passed unanimously.", "yyyyy"),
    ("Wu said he would vote against it. It passed unanimously.", "yyyyy"),
    ("It passed unanimously. Wu said he had been opposed.", "yyyyy"),
    ("Wu asked whether there were any abstentions. It passed unanimously.", "yyyyy"),
    ("Wu said he left it to the Mayor. It passed unanimously.", "yyyyy"),
  )
  expect answers_on_fares(business) == (ballots, [])
}

test "a word of standing aside lasts through the amendments, and ends with the motion" {
  business = """
    Wu said he would abstain. Lin moved an amendment. It passed unanimously.
    The motion passed unanimously. Motion 2 passed unanimously.
    """
  expect answers_on_fares(business) == ("????? ????? yyyyy", [(:no_room_for(:abstain), 3)])
}

expect answers_on_fares(
  "It passed 5-0.\nMotion 2: Plant trees (Wu recused)\nIt passed unanimously."
) == ("yyyyy ?????", [(:no_room_for(:no_vote), 4)])

test "a title that has a phrase in it holds back nothing" {
  title = each("Funds left over", "Students absent with flu", "Deposits returned to the market")
  expect answers_on_fares("It passed 5-0.\nMotion 2: {title}\nIt passed 5-0.")
    == ("yyyyy yyyyy", [])
}

// What a member says in debate is no record of a vote or a result.

// Each vote's letters and its result.
fn votes_in(business: Str) -> List<(Text, Outcome?)> {
  meeting_on_fares(business).votes
    .map(vote => (vote.reckoning.ballots.map(letter).join(""), vote.record.outcome))
}

test votes_in {
  "Councilor Lin pointed out that Councilor Wu voted against the last fare rise. The motion passed 4-1."          => [("?????", :passed)]
  "Councilor Lin inquired whether Councilor Wu voted against. The motion passed 4-1."                             => [("?????", :passed)]
  "Councilor Lin commented that the Hill Towns caucus voted against the last fare rise. The motion passed 3-2."   => [("?????", :passed)]
  "Councilor Lin suggested that Councilor Wu abstain, but he refused. The motion passed unanimously."             => [("?????", :passed)]
  "Councilor Lin criticized the motion, which failed to cover students. The motion passed 4-1, with Lin opposed." => [("Nyyyy", :passed)]
  "Councilor Lin criticized the motion and voted against it. The motion passed 4-1."                              => [("Nyyyy", :passed)]
  "Councilor Lin pointed out that a similar motion passed 4-1 in 2019. The motion failed 2-3."                    => [("?????", :failed)]
  "Councilor Chen seconded the motion, which passed 4-1, with Wu opposed."                                        => [("yyyyN", :passed)]
}

// `@` stands for what was said.
const reports: List<Text> = [
  "Councilor Lin pointed out that @",
  "Councilor Lin pointed out @",
  "Councilor Lin suggested that @",
  "Councilor Lin commented, “@”",
  "Councilor Lin recommended nothing, noting that @",
  "Councilor Lin inquired whether @",
  "Councilor Lin questioned why @",
  "Councilor Lin expressed concern that @",
  "Councilor Lin raised a point of order that @",
  "Councilor Lin criticized the Mayor because @",
  "Councilor Lin spoke against the plan, arguing that @",
  "Councilor Lin seconded the motion and pointed out that @",
  "Councilor Lin presented figures showing that @",
  "Councilor Lin answered Councilor Chen that @",
  "Councilor Lin stated that @",
  "Councilor Lin reminded the council that @",
  "Councilor Lin said that @",
  "Councilor Lin, of Harbor Alliance, also claimed that @",
  "Councilors Lin and Chen commented that @",
  "The Harbor Alliance caucus pointed out that @",
  "She pointed out that @",
  "It was pointed out by Councilor Lin that @",
  "As Councilor Lin pointed out, @",
  "According to Councilor Lin, @",
  "Councilor Lin, the mover, stated that @",
]

const claims: List<Text> = [
  "Councilor Wu voted against the last fare rise",
  "Councilors Tsai and Wu voted in favor",
  "Councilor Wu objected and voted against it",
  "Councilor Tsai abstained, and Councilor Wu voted against",
  "Councilor Wu recused himself",
  "the Hill Towns caucus voted against",
  "in 2019 it was Tsai (yes), Wu (no)",
  "the motion failed to cover students",
  "a similar motion passed 4-1 in 2019, with Wu opposed",
  "the motion passed in 2019 and failed in 2020",
  "the amendment failed 2-3, and the motion passed unanimously",
  "the vote was 3-2",
  "two members voted against",
  "the motion was withdrawn",
]

const topics: List<Text> = [
  "the motion, which failed to cover students",
  "the old motion, which passed 4-1, with Wu opposed",
  "the motion, which passed 4-1 in 2019",
  "the motion, which was rejected by residents",
  "the motion, which failed Yuelan",
  "the plan and the motion that failed 2-3",
  "Councilor Wu, who voted against the last fare rise",
  "Councilors Tsai and Wu for voting against",
]

// The result that follows has no tally, so any ballot or figure would be from the debate.
fn gives_nothing(debate: Str) -> Bool {
  meeting = meeting_on_fares(each("{debate}. The motion passed.", "The motion passed. {debate}."))
  meeting.votes is [vote]
    and vote.record.outcome == :passed
    and vote.record.namings.is_empty()
    and vote.record.figures.is_empty()
    and meeting.agenda.questions.size == 1
}

test "nothing that a member reports is recorded" {
  debate = each(reports).replace("@", each(claims))
  expect (debate, gives_nothing(debate)) == (debate, true)
}

test "nothing in the topic that a member speaks on is recorded" {
  verb = each(
    "criticized",
    "questioned",
    "thanked",
    "spoke about",
    "commented on",
    "expressed concern about",
  )
  debate = "Councilor Lin {verb} {each(topics)}"
  expect (debate, gives_nothing(debate)) == (debate, true)
}

expect gives_nothing(
  "Councilor Lin {each("seconded", "presented")} the motion, which failed to cover students"
)

test "a vote that's spoken of is a hint, as it is after “said”" {
  words = each("Wu abstained", "Wu voted against", "Wu was opposed", "Hill Towns abstained")
  minutes =
    each("Lin @ that {words}. It passed unanimously.", "It passed unanimously. Lin @ that {words}.")
  business = minutes.replace("@", each("pointed out", "commented", "suggested"))
  expect (business, marked_on_fares(business))
    == (business, marked_on_fares(minutes.replace("@", "said")))
}

test "what the minutes say in their own voice is still read" {
  business = each(
    "After Councilor Lin spoke, @.",
    "Councilor Lin thanked the staff, and @.",
    "Councilor Lin questioned the Mayor and on a roll call @.",
    "Councilor Lin spoke on fares, after which @.",
    "After Councilor Lin pointed out that fares were high, @.",
    "Councilor Lin pointed out that fares were high; @.",
    "As Councilor Lin suggested, @.",
    "Speaker Lin called for a roll call: @.",
    "Councilor Lin suggested a trial, which was approved 4-1, with Wu opposed.",
    "Speaker Lin put it to a vote, and @.",
    "Speaker Lin {each("pointed out", "stated", "announced")} that @.",
    "Councilor Lin presided. Councilor Lin stated that @.",
    "Councilor Lin spoke for the motion, which passed 4-1, with Wu opposed.",
    "Councilor Lin presented the budget, which passed 4-1, with Wu opposed.",
    "The motion suggested by Councilor Lin passed 4-1, with Wu opposed.",
    "The motion that Councilor Lin criticized earlier passed 4-1, with Wu opposed.",
    "Councilor Wu, who criticized the plan, voted against. The motion passed 4-1.",
    "Councilor Wu, saying that fares were high, voted against. The motion passed 4-1.",
    "Councilor Wu pointed out that fares were high and voted against. The motion passed 4-1.",
    "Councilor Lin criticized the motion, and Councilor Wu voted against it. It passed 4-1.",
  ).replace("@", "the motion passed 4-1, with Wu opposed")
  expect (business, votes_in(business)) == (business, [("yyyyN", :passed)])
}

test "a vote that may be the speaker's or another member's is flagged" {
  business =
    "Councilor Lin said that Councilor Wu objected and voted against. The motion passed 4-1."
  expect marked_on_fares(business) == ("?????", [(:unclear, 3)], [])
}

test "a remark with “that” takes in a result that follows it, and the motion is noted" {
  business = "Councilor Lin pointed out that fares were high, and the motion passed 4-1."
  expect answers_on_fares(business) == ("", [(:no_result, 2)])
}

fn after_word_of_departure(verb: Str) -> (Text, List<(Severity, Int)>, List<Int>) {
  marked_on_fares("Councilor Lin {verb} that Councilor Wu had left. The motion passed unanimously.")
}

// The first is under Limits in README.md.
test after_word_of_departure {
  "stated"      => ("yyyy-", [], [])
  "said"        => ("?????", [(:unclear, 3)], [])
  "pointed out" => ("?????", [(:unclear, 3)], [])
}

// The chair's announcement is a record.

test "the chair may say or note a result" {
  words = each("said that the motion passed", "noted that the motion had passed")
  expect answers_on_fares("The Speaker {words} 3-2, with Councilors Tsai and Wu opposed.")
    == ("yyyNN", [])
  expect answers_on_fares("Councilor Lin {words} 3-2, with Councilors Tsai and Wu opposed.")
    == ("", [(:no_result, 2)])
}

// Each has what comes first, and who then speaks.
const chairs: List<(Text, Text)> = [
  ("", "The Speaker"),
  ("", "The chair then"),
  ("", "Speaker Lin"),
  ("", "The Council Speaker"),
  ("", "Lin, presiding,"),
  ("", "The Speaker, Councilor Lin,"),
  ("", "At 10:00 Speaker Lin"),
  ("Lin presided.", "Councilor Lin"),
  ("Lin presided.", "The Speaker"),
  ("Lin presided. Chen took the chair.", "Deputy Speaker Chen"),
]

const others: List<(Text, Text)> = [
  ("", "Councilor Lin"),
  ("", "The Mayor"),
  ("", "A speaker"),
  ("", "The next speaker"),
  ("", "The Deputy Speaker"),
  ("", "Committee Chair Lin"),
  ("", "The chair of the panel"),
  ("Lin presided.", "Chen"),
  ("Lin presided. Chen took the chair.", "Speaker Lin"),
]

const results: List<Text> = [
  "the motion passed 3-2, with Tsai and Wu opposed",
  "it had been rejected unanimously",
  "Motion 1 carried 5-0",
  "the agenda was adopted unanimously",
  "the budget had passed unanimously, with Wu abstaining",
  "the motion to cut fares was adopted",
]

test "a result that the chair says or notes is the same as one that's stated" {
  (opening, speaker) = each(chairs)
  result = each(results)
  business = "{opening} {speaker} {each("said", "noted", "said that", "noted that")} {result}."
  expect (business, answers_on_fares(business))
    == (business, answers_on_fares("{opening} Then, {result}."))
}

test "a result that anyone but the chair says or notes is talk" {
  (opening, speaker) = each(others)
  business = "{opening} {speaker} {each("said", "noted")} that {each(results)}."
  expect (business, answers_on_fares(business)) == (business, ("", [(:no_result, 2)]))
}

test "whatever the chair says that's no plain result is talk" {
  words = each(
    "recalled that the motion passed 5-0",
    "said that a similar motion passed 5-0",
    "said that the motion would have passed 5-0",
    "said that he hoped the motion passed 5-0",
    "said that if the motion passed 5-0, fares would fall",
    "said that the motion passed 5-0 last year",
    "noted that the committee had approved it 5-0",
    "said that the motion had not yet passed 5-0",
  )
  expect (words, answers_on_fares("The Speaker {words}.")) == (words, ("", [(:no_result, 2)]))
}

// A result that the chair repeats is no second vote.
test ballots_on_fares {
  "It passed. The Speaker said that the motion passed 5-0."                       => "yyyyy"
  "It passed 5-0. Time passed. The Speaker noted that the motion had passed 5-0." => "yyyyy"
  "It passed 5-0.\nMotion 2: Parks\nThe Speaker noted that Motion 1 had passed. It failed 0-5." => "yyyyy nnnnn"
  "It passed 5-0. Parks came next. The Speaker said that the motion failed 0-5."  => "yyyyy nnnnn"
  "The Speaker said, “The motion passed 5-0.”"                                    => "yyyyy"
  "The agenda was adopted 5-0. The Speaker said that the motion failed 0-5."      => "yyyyy nnnnn"
}
