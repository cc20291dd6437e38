// Wordings that the tests of several rules draw their minutes from. The members are the five's.
import ./five { five }

pub const unanimous = "The motion passed unanimously."
pub const council_vote = "The motion passed 3-2, with Councilors Tsai and Wu opposed."

pub fn pick(choices: [Text], drawn: u8) -> Text { choices[Int(drawn) % choices.size] }

// Returns the members for whom this is true.
pub fn those(is_chosen: [Bool]) -> List<Int> { [0, 1, 2, 3, 4].filter(member => is_chosen[member]) }

// Writes "Councilors Lin, Chen and Wu", with their titles or with their whole names.
pub fn write_names(members: [Int], has_titles: Bool) -> Text {
  names: List<Text> = members.map(member => {
    name = five[member].name
    if has_titles { "{name.cut(' ').0}" } else { name }
  })

  title = if not has_titles { "" } else if names.size == 1 { "Councilor " } else { "Councilors " }
  if names.size == 1 { return "{title}{names[0]}" }
  "{title}{names[..names.size - 1].join(", ")} and {names[names.size - 1]}"
}

pub const leavings: List<Text> = [
  "left",
  "left the chamber",
  "walked out",
  "walked out in protest",
  "left the meeting at 10:20",
  "left before the vote",
]

pub const followings: List<Text> = [
  ", followed by", " followed by", ", followed shortly by", " with", " together with",
  ", along with", ", accompanied by", ", as did", ", and so did",
]

pub const groups: List<Text> = [
  "the opposition",
  "the opposition caucus",
  "the ruling party",
  "the Green Party",
  "the KMT caucus",
  "the Harbor Alliance",
  "Hill Towns",
  "most of the opposition",
  "both opposition parties",
]

// None of these is a member by name.
pub const crowds: List<Text> = groups + [
  "two",
  "two of them",
  "some",
  "several",
  "others",
  "a few",
  "some of the members",
  "two members",
  "all members",
]

pub const many_parties = """
  Lin Mei-hua | Harbor Alliance
  Huang Chih-wei | Independent
  Tsai Ya-ting | Hill Towns
  Wu Tsung-han | Hill Towns
  Ho An-an | Hill Towns Union
  Su Wei | Left Alliance for One People's Island
  Kao Shu-chen (Speaker)
  """

pub const party_parts: List<Text> = [
  "one Hill Towns member",
  "two Hill Towns members",
  "the two Hill Towns councilors",
  "two the Hill Towns members",
  "some Hill Towns members",
  "most of Hill Towns",
  "most of the Hill Towns caucus",
  "half the Hill Towns caucus",
  "members of the Hill Towns caucus",
  "no Hill Towns members",
  "not all the Hill Towns members",
  "the other Hill Towns members",
  "a Hill Towns bloc",
  "some among the Hill Towns caucus",
  "the Hill Towns caucus leader",
  "Hill Towns' whip",
  "the leader of the Hill Towns caucus",
  "a councilor representing the Hill Towns caucus",
  "the Hill Towns members who spoke",
  "the Hill Towns caucus, except Wu,",
  "the Hill Towns caucus other than Wu",
  "Hill Towns (except Wu)",
  "Hill Towns, save Wu,",
  "Hill Towns, but not Wu,",
  "the Hill Towns caucus, with one exception,",
  "the Hill Towns caucus, in part,",
  "the Hill Towns members, most of them,",
  "Hill Towns (1)",
  "Hill Towns (most)",
  "some Harbor Alliance and Hill Towns members",
  "the Harbor Alliance and Hill Towns leaders",
  "members of the Harbor Alliance caucus and the Hill Towns caucus",
]

pub const party_descriptions: List<Text> = [
  "Hill Towns Councilor Wu",
  "Councilor Wu (Hill Towns)",
  "Wu, Hill Towns,",
  "Wu of Hill Towns",
  "Wu, of the Hill Towns caucus,",
  "Wu - Hill Towns",
  "Hill Towns' Wu",
  "Hill Towns (Wu)",
  "the Hill Towns members, Tsai and Wu,",
  "Harbor Alliance and Hill Towns Councilors Lin and Wu",
  "one member (Hill Towns)",
]

pub const debate_deeds: List<Text> = [
  "spoke",
  "seconded the motion",
  "seconded",
  "suggested a trial period",
  "commented on the fares",
  "criticized the plan",
  "criticised the Mayor",
  "recommended that fares be cut",
  "inquired about the cost",
  "interpellated the Mayor",
  "pointed out that the Mayor had promised it",
  "called for a review",
  "expressed concern about staffing",
  "expressed serious concerns",
  "raised a point of order",
  "called the meeting to order",
  "put the motion to a vote",
  "then put it to the vote",
  "put the amendment to a roll-call vote",
]

// `@` stands for the members.
pub const debate: List<Text> = debate_deeds.map(deed => "@ {deed}") + [
  "Seconded by @",
  "The motion was seconded by @",
  "The meeting was called to order at 9:00 by @",
  "The Mayor answered @",
  "Mayor Ko Wen-ming answered @ and promised a review",
  "Staff answered questions from @",
  "The Mayor replied to @",
  "The Mayor replied to @ that it was costed and funded",
  "Proposer: @",
  "Co-signers: @",
]

pub type Bullet = bare | dash | dot | number | bracket | letter

pub data Layout {
  bullet: Bullet,
  has_titles: Bool,
  starts_beside_label: Bool,
  is_double_spaced: Bool,
  ending: u8,
}

fn write_bullet(bullet: Bullet, place: Int) -> Text {
  match bullet {
    :bare => ""
    :dash => "- "
    :dot => "  •\t"
    :number => "{place + 1}. "
    :bracket => "({place + 1}) "
    :letter => "{"abcdef"[place..=place]}) "
  }
}

pub fn write_list(label: Str, names: [Text], layout: Layout, is_one_line: Bool) -> Text {
  if names.is_empty() { return "" }
  if is_one_line { return "{label} {names.join(", ")}\n" }

  var text = "{label}"
  for place, name in names {
    if place == 0 and layout.starts_beside_label {
      text.add(" {name}")
      continue
    }

    text.add(if layout.is_double_spaced { "\n\n" } else { "\n" })
    text.add(write_bullet(layout.bullet, place) + name)
    if place + 1 < names.size { text.add(pick(["", "", ",", ";"], layout.ending)) }
  }

  "{text}\n"
}

// These can stand anywhere in a sentence, and the last few only after those they except from.
const free_words: List<Text> = [
  "except", "except for", "excepting", "with the exception of", "with the sole exception of",
  "apart from", "aside from", "other than", "excluding", "save for", "not counting",
]

const all_words = free_words + ["but", "but not", "save", "besides"]

pub type Position = opening | middle | closing | closing_after_comma

pub fn write_exception(whole: Str, names: Str, deed: Str, position: Position, words: u8) -> Text {
  match position {
    :opening => {
      opener = pick(free_words, words)
      "{opener[..1].upper_ascii()}{opener[1..]} {names}, {whole.lower_ascii()} {deed}."
    }
    :middle => "{whole} {pick(all_words, words)} {names} {deed}."
    :closing => "{whole} {deed} {pick(all_words, words)} {names}."
    :closing_after_comma => "{whole} {deed}, {pick(all_words, words)} {names}."
  }
}

const committees: List<Text> = [
  "the committee", "the Finance Committee", "the Committee on Ways and Means", "a subcommittee",
  "the standing finance committee", "the council's Public Works Committee", "the panel",
  "the Planning Commission", "the Commission on Ways and Means", "a review panel",
]

// Each is filled with a committee, a verb and a tally.
pub const committee_results: List<Text> = [
  "COMMITTEE VERB the proposal TALLY",
  "on Monday COMMITTEE VERB it TALLY",
  "COMMITTEE had already VERB the motion TALLY",
  "COMMITTEE met last week and VERB the proposal TALLY",
  "COMMITTEE, chaired by Councilor Lin, VERB the proposal TALLY",
  "COMMITTEE VERB the amendment, and VERB the motion TALLY",
  "COMMITTEE reported that the proposal had been VERB TALLY",
  "members of COMMITTEE voted TALLY to approve the proposal",
  "the proposal was referred to COMMITTEE, which VERB it TALLY",
  "the proposal went to COMMITTEE, where it was VERB TALLY",
  "the proposal was VERB TALLY by COMMITTEE",
  "the proposal was VERB by COMMITTEE TALLY",
  "the proposal was VERB TALLY in committee",
  "the proposal was VERB TALLY at a meeting of COMMITTEE",
  "in COMMITTEE, the proposal was VERB TALLY",
  "at the committee stage the proposal was VERB TALLY",
]

pub const committee_voters: List<Text> = [
  "",
  ", with Councilor Lin opposed",
  ", with Councilors Chen and Wu abstaining",
  "; Councilor Huang voted against",
]

pub data CommitteeWords { committee: u8, verb: u8, tally: u8, voters: u8 }

pub fn fill_committee(pattern: Str, drawn: CommitteeWords) -> Text {
  pattern
    .replace("COMMITTEE", pick(committees, drawn.committee))
    .replace("VERB", pick(["approved", "passed", "rejected", "adopted"], drawn.verb))
    .replace("TALLY", pick(["unanimously", "2-1", "by a vote of three to one"], drawn.tally))
}

pub fn as_sentence(words: Str) -> Text { "{words[..1].upper_ascii()}{words[1..]}." }

pub fn write_committee_result(pattern: u8, drawn: CommitteeWords) -> Text {
  as_sentence(
    fill_committee(pick(committee_results, pattern), drawn) + pick(committee_voters, drawn.voters)
  )
}
