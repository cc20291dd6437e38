// Nobody who walked out, or who may have, is given a vote.
import ../meeting/flags { Problem }
import ../testing/five { answers_on_fares, meeting_on_fares }
import ../testing/shorthand { answers }
import ../testing/wordings {
  crowds, followings, groups, leavings, pick, those, unanimous, write_names,
}

const held_back: List<(Problem, Int)> = [(Problem.unclear_attendance, 3)]

test "a member who leaves with another is absent too" {
  departure = each(
    "Councilor Wu left the chamber, followed by Councilor Tsai.",
    "Councilor Wu left the chamber with Councilor Tsai.",
    "Councilor Wu walked out, as did Councilor Tsai.",
  )
  meeting = meeting_on_fares("{departure} {unanimous}")
  expect answers(meeting) == ("yyy--", []) and meeting.votes[0].citations(each(3, 4)) == [3]
}

test "a member who may have left with another holds back deduction" {
  departure = "Councilor Wu left the chamber after a word with Councilor Tsai."
  expect answers_on_fares("{departure} {unanimous}") == ("????-", held_back)
}

test "a caucus's departure is flagged, and an official's changes nothing" {
  expect answers_on_fares("The opposition caucus walked out in protest. {unanimous}")
    == ("?????", held_back)
  expect answers_on_fares("The Mayor left the chamber. {unanimous}") == ("yyyyy", [])
}

test "all who are said to leave together are absent, and the rest vote" (
  follows: [Bool; 5],
  first: u8,
  leaving: u8,
  has_titles: Bool,
) {
  leader = Int(first) % 5
  followers = those(follows).filter(member => member != leader)
  if followers.is_empty() { return }

  (one, others) = (write_names([leader], has_titles), write_names(followers, has_titles))
  departure = "{one} {pick(leavings, leaving)}{each(followings)} {others}."
  truth = List.filled_by(5, at => if at == leader or follows[at] { "-" } else { "y" }).join("")
  expect answers_on_fares("{departure} {unanimous}") == (truth, [])
}

// The words between the two names are any at all, so the test can't say whether Tsai went.
const any_words: List<Text> = [
  "with", "after", "and", ",", ";", "to", "see", "a word", "by", "behind", "then", "following",
  "too", "for", "went", "him", "followed", "did", "as", "so", "also",
]

test "a member who is named after a departure is absent, or else it's flagged" (
  before: [u8; 3],
  size: u8,
  after: u8?,
  leaving: u8,
) {
  link = before[..Int(size) % 4].map(drawn => pick(any_words, drawn)).join(" ")
  ending = after.map(drawn => pick(any_words, drawn)) else ""
  departure = "Councilor Wu {pick(leavings, leaving)} {link} Councilor Tsai {ending}."
  (ballots, flags) = answers_on_fares("{departure} {unanimous}")
  expect (ballots, flags) == ("yyy--", []) or (not ballots.has('y') and flags == held_back)
}

const group_departures: List<Text> = [
  "At noon GROUP LEFT.",
  "At noon GROUP then LEFT.",
  "At noon GROUP thanked the Mayor and LEFT.",
  "The Mayor spoke, and GROUP LEFT.",
  "At noon GROUP and Councilor Wu LEFT.",
  "Councilor Wu and GROUP LEFT.",
  "Councilor Wu LEFT, followed by GROUP.",
  "Councilor Wu LEFT, and GROUP followed.",
]

test "a group's departure holds back deduction, as that of two unnamed members does" (
  group: u8,
  leaving: u8,
) {
  departure = each(group_departures)
    .replace("GROUP", pick(groups, group))
    .replace("LEFT", pick(leavings, leaving))
  (ballots, flags) = answers_on_fares("{departure} Councilor Wu returned. {unanimous}")
  expect (ballots, flags) == ("?????", held_back)
}

test "companions may be named before the phrase, or go with other phrases" {
  (business, ballots) = each(
    ("Councilor Wu, followed by Councilor Tsai, left the chamber.", "yyy--"),
    ("Councilor Wu as well as Councilor Tsai left the chamber.", "yyy--"),
    ("Wu left with Tsai at 10:20 a.m., followed by Lin.", "-yy--"),
    ("The Mayor left the chamber with Councilor Tsai.", "yyy-y"),
    ("The reporters left, followed by Councilor Tsai.", "yyy-y"),
    ("Wu left with Tsai. Wu returned with Tsai.", "yyyyy"),
    ("Wu was absent, as was Tsai.", "yyy--"),
    ("Wu abstained, as did Tsai.", "yyyAA"),
  )
  expect answers_on_fares("{business} {unanimous}") == (ballots, [])
}

test "whoever plainly stayed isn't flagged" {
  (business, ballots) = each(
    ("Councilor Wu left the chamber, with Councilor Tsai presiding.", "yyyy-"),
    ("Councilor Wu left, but Councilor Tsai stayed.", "yyyy-"),
    ("Councilor Wu left because he was ill.", "yyyy-"),
    ("After an exchange with Councilor Tsai, Councilor Wu left.", "yyyy-"),
    ("The opposition objected and Councilor Wu left.", "yyyy-"),
    ("Councilor Wu, the opposition leader, left.", "yyyy-"),
    ("The Mayor left after answering Councilor Tsai.", "yyyyy"),
    ("The Mayor, criticized by the opposition, left.", "yyyyy"),
  )
  expect answers_on_fares("{business} {unanimous}") == (ballots, [])
}

test "a companion who can't be identified is flagged" {
  companion = each("two other members", "his caucus", "Tsay")
  expect answers_on_fares("Wu left with {companion}. {unanimous}") == ("????-", held_back)
}

expect answers_on_fares("In the absence of opposition, it passed unanimously.") == ("yyyyy", [])
expect answers_on_fares("Wu left to fetch Tsai for the motion. {unanimous}") == ("????-", held_back)

expect answers_on_fares("{unanimous} The opposition left before the vote.")
  == ("?????", [(:unclear_attendance, 4)])

test "a companion may be given a party" {
  companion = each("the opposition Councilor Tsai", "Hill Towns Councilor Tsai")
  expect answers_on_fares("Wu left with {companion}. {unanimous}") == ("yyy--", [])
}

// A departure counts even if the minutes don't say whose it was.

test "a departure with no name holds back a unanimous vote" {
  departure = each("Two of them left.", "Two members left the building.", "All members left.")
  expect answers_on_fares("{departure} It passed unanimously.")
    == ("?????", [(:unclear_attendance, 3)])
}

test "nobody gets a Yes from “unanimously” after an unnamed departure" {
  deed = each("left", "walked out", "left the building", "were absent due to illness")
  business = "At noon {each(crowds)} {deed}. It passed unanimously."
  expect (business, answers_on_fares(business).0.has('y')) == (business, false)
}

expect answers_on_fares("The members absent were Wu and Tsai. It passed unanimously.")
  == ("yyy--", [])
