// What a member says in debate is no record of a vote or a result.
import ../reading/statements { Outcome }
import ../testing/five { answers_on_fares, marked_on_fares, meeting_on_fares }
import ../testing/shorthand { letter }
import ./flags { Severity }

// Each vote's letters and its result.
fn votes_in(business: Str) -> List<(Text, Outcome?)> {
  meeting_on_fares(business).votes
    .map(vote => (vote.reckoning.ballots.map(letter).join(""), vote.record.outcome))
}

test votes_in {
  "Councilor Lin pointed out that Councilor Wu voted against the last fare rise. The motion passed 4-1."          => [("?????", :passed)]
  "Councilor Lin inquired whether Councilor Wu voted against. The motion passed 4-1."                             => [("?????", :passed)]
  "Councilor Lin commented that the Hill Towns caucus voted against the last fare rise. The motion passed 3-2."   => [("?????", :passed)]
  "Councilor Lin suggested that Councilor Wu abstain, but he refused. The motion passed unanimously."             => [("?????", :passed)]
  "Councilor Lin criticized the motion, which failed to cover students. The motion passed 4-1, with Lin opposed." => [("Nyyyy", :passed)]
  "Councilor Lin criticized the motion and voted against it. The motion passed 4-1."                              => [("Nyyyy", :passed)]
  "Councilor Lin pointed out that a similar motion passed 4-1 in 2019. The motion failed 2-3."                    => [("?????", :failed)]
  "Councilor Chen seconded the motion, which passed 4-1, with Wu opposed."                                        => [("yyyyN", :passed)]
}

// `@` stands for what was said.
const reports: List<Text> = [
  "Councilor Lin pointed out that @",
  "Councilor Lin pointed out @",
  "Councilor Lin suggested that @",
  "Councilor Lin commented, “@”",
  "Councilor Lin recommended nothing, noting that @",
  "Councilor Lin inquired whether @",
  "Councilor Lin questioned why @",
  "Councilor Lin expressed concern that @",
  "Councilor Lin raised a point of order that @",
  "Councilor Lin criticized the Mayor because @",
  "Councilor Lin spoke against the plan, arguing that @",
  "Councilor Lin seconded the motion and pointed out that @",
  "Councilor Lin presented figures showing that @",
  "Councilor Lin answered Councilor Chen that @",
  "Councilor Lin stated that @",
  "Councilor Lin reminded the council that @",
  "Councilor Lin said that @",
  "Councilor Lin, of Harbor Alliance, also claimed that @",
  "Councilors Lin and Chen commented that @",
  "The Harbor Alliance caucus pointed out that @",
  "She pointed out that @",
  "It was pointed out by Councilor Lin that @",
  "As Councilor Lin pointed out, @",
  "According to Councilor Lin, @",
  "Councilor Lin, the mover, stated that @",
]

const claims: List<Text> = [
  "Councilor Wu voted against the last fare rise",
  "Councilors Tsai and Wu voted in favor",
  "Councilor Wu objected and voted against it",
  "Councilor Tsai abstained, and Councilor Wu voted against",
  "Councilor Wu recused himself",
  "the Hill Towns caucus voted against",
  "in 2019 it was Tsai (yes), Wu (no)",
  "the motion failed to cover students",
  "a similar motion passed 4-1 in 2019, with Wu opposed",
  "the motion passed in 2019 and failed in 2020",
  "the amendment failed 2-3, and the motion passed unanimously",
  "the vote was 3-2",
  "two members voted against",
  "the motion was withdrawn",
]

const topics: List<Text> = [
  "the motion, which failed to cover students",
  "the old motion, which passed 4-1, with Wu opposed",
  "the motion, which passed 4-1 in 2019",
  "the motion, which was rejected by residents",
  "the motion, which failed Yuelan",
  "the plan and the motion that failed 2-3",
  "Councilor Wu, who voted against the last fare rise",
  "Councilors Tsai and Wu for voting against",
]

// The result that follows has no tally, so any ballot or figure would be from the debate.
fn gives_nothing(debate: Str) -> Bool {
  meeting = meeting_on_fares(each("{debate}. The motion passed.", "The motion passed. {debate}."))
  meeting.votes is [vote]
    and vote.record.outcome == :passed
    and vote.record.namings.is_empty()
    and vote.record.figures.is_empty()
    and meeting.agenda.questions.size == 1
}

test "nothing that a member reports is recorded" {
  debate = each(reports).replace("@", each(claims))
  expect (debate, gives_nothing(debate)) == (debate, true)
}

test "nor is anything in the topic that they speak on" {
  verb = each(
    "criticized",
    "questioned",
    "thanked",
    "spoke about",
    "commented on",
    "expressed concern about",
  )
  debate = "Councilor Lin {verb} {each(topics)}"
  expect (debate, gives_nothing(debate)) == (debate, true)
}

expect gives_nothing(
  "Councilor Lin {each("seconded", "presented")} the motion, which failed to cover students"
)

test "a vote that's spoken of is a hint, as it is after “said”" {
  words = each("Wu abstained", "Wu voted against", "Wu was opposed", "Hill Towns abstained")
  minutes =
    each("Lin @ that {words}. It passed unanimously.", "It passed unanimously. Lin @ that {words}.")
  business = minutes.replace("@", each("pointed out", "commented", "suggested"))
  expect (business, marked_on_fares(business))
    == (business, marked_on_fares(minutes.replace("@", "said")))
}

test "what the minutes say in their own voice is still read" {
  business = each(
    "After Councilor Lin spoke, @.",
    "Councilor Lin thanked the staff, and @.",
    "Councilor Lin questioned the Mayor and on a roll call @.",
    "Councilor Lin spoke on fares, after which @.",
    "After Councilor Lin pointed out that fares were high, @.",
    "Councilor Lin pointed out that fares were high; @.",
    "As Councilor Lin suggested, @.",
    "Speaker Lin called for a roll call: @.",
    "Councilor Lin suggested a trial, which was approved 4-1, with Wu opposed.",
    "Speaker Lin put it to a vote, and @.",
    "Speaker Lin {each("pointed out", "stated", "announced")} that @.",
    "Councilor Lin presided. Councilor Lin stated that @.",
    "Councilor Lin spoke for the motion, which passed 4-1, with Wu opposed.",
    "Councilor Lin presented the budget, which passed 4-1, with Wu opposed.",
    "The motion suggested by Councilor Lin passed 4-1, with Wu opposed.",
    "The motion that Councilor Lin criticized earlier passed 4-1, with Wu opposed.",
    "Councilor Wu, who criticized the plan, voted against. The motion passed 4-1.",
    "Councilor Wu, saying that fares were high, voted against. The motion passed 4-1.",
    "Councilor Wu pointed out that fares were high and voted against. The motion passed 4-1.",
    "Councilor Lin criticized the motion, and Councilor Wu voted against it. It passed 4-1.",
  ).replace("@", "the motion passed 4-1, with Wu opposed")
  expect (business, votes_in(business)) == (business, [("yyyyN", :passed)])
}

test "a vote that may be the speaker's or another member's is flagged" {
  business =
    "Councilor Lin said that Councilor Wu objected and voted against. The motion passed 4-1."
  expect marked_on_fares(business) == ("?????", [(:unclear, 3)], [])
}

test "a remark with “that” takes in a result that follows it, and the motion is noted" {
  business = "Councilor Lin pointed out that fares were high, and the motion passed 4-1."
  expect answers_on_fares(business) == ("", [(:no_result, 2)])
}

fn after_word_of_departure(verb: Str) -> (Text, List<(Severity, Int)>, List<Int>) {
  marked_on_fares("Councilor Lin {verb} that Councilor Wu had left. The motion passed unanimously.")
}

// The first is under Limits in README.md.
test after_word_of_departure {
  "stated"      => ("yyyy-", [], [])
  "said"        => ("?????", [(:unclear, 3)], [])
  "pointed out" => ("?????", [(:unclear, 3)], [])
}
