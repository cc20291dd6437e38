// The everyday business of a meeting costs nobody a vote, and places nobody.
import ../meeting/meeting { reconstruct }
import ../testing/five { ballots_on_fares, five, marked_on_fares, meeting_on_fares, whole_meeting }
import ../testing/shorthand { marked }
import ../testing/wordings { Layout, debate, debate_deeds, unanimous, write_list }
import ../text/cues { Cue }
import ../text/phrases { Phrasebook }

test "everyday business isn't underlined" {
  business = """
    Councilor Chen seconded the motion. Councilor Wu expressed concern about staffing.
    Councilor Tsai Ya-ting suggested a trial period. The Mayor answered Councilor Huang.
    Speaker Lin put the motion to a vote. {unanimous}
    """
  expect marked_on_fares(business) == ("yyyyy", [], [])
}

test "an absent member may co-sign a motion" {
  minutes = """
    All members were present except Councilor Wu.
    Motion 1: Bus fares
    Proposer: Lin Mei-hua
    Co-signers:{each(" Chen Kuan-yu, Wu Tsung-han", "\nChen Kuan-yu\nWu Tsung-han")}
    {unanimous}
    """
  expect marked(whole_meeting(minutes)) == ("yyyy-", [], [])
}

test "a deed that isn't debate costs a vote, and debate doesn't bring it back" {
  business = each(
    "Councilor Wu criticized the plan and exited.",
    "Councilor Wu requested leave.",
    "Councilor Wu stated that he had to go.",
    "Councilor Wu exited the chamber. Councilor Wu seconded the motion.",
  )
  (ballots, flags, _) = marked_on_fares("{business} {unanimous}")
  expect (ballots, flags) == ("yyyy?", [(:note, 3)])
}

test "debate changes no ballot and moves nobody, wherever its members were" {
  before =
    each("", "Wu left.", "Wu exited.", "Wu left a note.", "Wu presided without a vote.", "Absent:")
  sentence = each(debate).replace("@", each("Councilor Wu", "Tsai Ya-ting and Wu Tsung-han"))
  with_debate = meeting_on_fares("{before}\n{sentence}.\n{unanimous}")
  without = meeting_on_fares("{before}\n\n{unanimous}")
  expect (sentence, marked(with_debate), with_debate.movements)
    == (sentence, marked(without), without.movements)
}

test "one member may answer another" {
  words =
    each("answered Councilor Lin", "answered Lin's question", "replied to Lin", "criticized Lin")
  expect marked_on_fares("Councilor Wu {words}. {unanimous}") == ("yyyyy", [], [])
}

test "what a member says in debate of who is there places nobody" {
  lead = each(
    "inquired whether",
    "pointed out that",
    "pointed out",
    "suggested that",
    "expressed concern that",
    "questioned whether",
  )
  expect marked_on_fares(
    "Wu left. Lin {lead} Wu {each("was present", "had returned")}. {unanimous}"
  ).0 == "?????"
  expect marked_on_fares("Lin {lead} Wu {each("was absent", "had left")}. {unanimous}").0 == "?????"
}

fn before_unanimous(business: Str) -> Text { ballots_on_fares("{business} {unanimous}") }

test before_unanimous {
  "Lin expressed concern about Wu being absent."        => "?????"
  "Lin pointed out that two members were absent."       => "?????"
  "Lin pointed out that the opposition had walked out." => "?????"
  "Lin criticized the absence of Wu."                   => "?????"
  "Wu left. Lin criticized the absence of Wu."          => "yyyy-"
  "Wu pointed out that fares were high and left."       => "yyyy-"
  "Lin pointed out that fares were high, and Wu left."  => "yyyy-"
  "Lin presented the report in the absence of Wu."      => "yyyy-"
}

test "a sentence in which a member also does something else is underlined" {
  deed = each(debate_deeds + ["answered Lin", "replied to Lin"])
  more = each(
    " and exited",
    ", then went home",
    " before leaving",
    " prior to leaving",
    " and soon exited",
    " and at 10:20 exited",
    " and at 10:20 a.m. exited",
    " and swept out",
    " by walking out",
    " before his departure",
    " but will not vote",
    " and answered the phone",
    " and put on his coat",
  )
  business = "Councilor Wu {deed}{more}. {unanimous}"
  (found, _, underlined) = marked_on_fares(business)

  // After "replied", which reports speech, that's a promise, and flagged instead.
  if business.contains("replied to Lin but will") {
    expect marked_on_fares(business) == ("?????", [(:unclear, 3)], [])
  } else {
    expect (business, found.ends_with("?"), underlined) == (business, true, [3])
  }
}

test "a sentence that only looks like debate is underlined" {
  sentence = each(
    "Councilor Wu announced a trip.",
    "Councilor Wu answered a call.",
    "Councilor Wu answered the Mayor.",
    "Councilor Wu called a taxi.",
    "Councilor Wu was called to order.",
    "The Speaker called Councilor Wu to order.",
    "Councilor Wu put down his papers.",
    "Councilor Wu raised his hand.",
    "Councilor Wu pointed at the door.",
    "Councilor Wu expressed a wish to go.",
    "Councilor Wu commented that he needs to go.",
    "Councilor Wu pointed out that he would recuse himself.",
    "Councilor Wu commented, “I will not vote.”",
    "The Mayor criticized Councilor Wu.",
    "The Mayor answered Councilor Wu, who then exited.",
    "The Mayor replied to Councilor Wu, who then exited.",
    "The Mayor answered Councilor Wu and showed him out.",
    "Seconded by Councilor Wu, who then exited.",
    "Co-signers: Councilor Wu, who then exited.",
    "Visitors: Councilor Wu.",
  )
  expect (sentence, marked_on_fares("{sentence} {unanimous}"))
    == (sentence, ("yyyy?", [(:note, 3)], [3]))
}

test "a deed that a member is criticized for is underlined" {
  deed = each(
    "walking out",
    "leaving",
    "suddenly going home",
    "not staying",
    "being late",
    "her walking out",
    "her early departure",
    "the walkout",
    "the delay and for leaving",
    "the delay and then leaving",
  )
  sentence = "Councilor Wu {each("criticized", "criticised")} Councilor Tsai for {deed}."
  expect (sentence, marked_on_fares("{sentence} {unanimous}"))
    == (sentence, ("yyy??", [(:note, 3), (:note, 3)], [3]))
}

test "criticism for something that's no deed is debate" {
  ground = each("the delay", "the parking fees", "her views on housing", "nothing", "it")
  sentence = "Councilor Wu criticized Councilor Tsai for {ground}."
  expect (sentence, marked_on_fares("{sentence} {unanimous}")) == (sentence, ("yyyyy", [], []))
}

test "a list of a motion's backers is debate, however it's set out" (
  layout: Layout,
  is_one_line: Bool,
) {
  for noun in ["Proposer", "Sponsor", "Co-sponsor", "Cosponsor", "Co-signer", "Seconder"] {
    for label in ["{noun}:", "{noun}s:", "{noun}s of Motion 1:"] {
      names: List<Text> = [
        "Chen Kuan-yu",
        "Huang Chih-wei",
        "Councilor Tsai Ya-ting",
        "Wu (Hill Towns)",
      ]
      business = "Wu left.\n{write_list(label, names, layout, is_one_line)}{unanimous}"
      expect (business, marked_on_fares(business)) == (business, ("yyyy-", [], []))
    }
  }
}

test "one line may have several lists of backers" {
  line = "Proposer: Lin{each(";", ",", ".", "\n")} {each("Seconder", "seconded by")}: Wu"
  expect (line, marked_on_fares("{line}\n{unanimous}")) == (line, ("yyyyy", [], []))
}

test "the words of debate are known to a volunteer who has saved every list" {
  var phrasebook = Phrasebook()
  for cue in Cue.all { phrasebook.teach(cue, "odd {cue.name}") }
  minutes = "All members were present. {each(debate).replace("@", "Wu")}. {unanimous}"
  expect marked(reconstruct(minutes, five, phrasebook)) == ("yyyyy", [], [])
}

test "the words of debate can be taught another meaning" {
  (phrase, sentence) = each(
    ("seconded", "Wu seconded."),
    ("raised a point of order", "Wu raised a point of order."),
    ("Co-signers", "Co-signers:\nWu\n"),
  )
  var phrasebook = Phrasebook()
  phrasebook.teach(:absent, phrase)
  minutes = "All members were present.\n{sentence}\n{unanimous}"
  expect marked(reconstruct(minutes, five, phrasebook)) == ("yyyy-", [], [])
}
