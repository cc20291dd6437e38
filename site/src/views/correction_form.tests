import test_tabs { BrowserTab, css, open_tab }

import ../testing/desk { applause, exit_and_two_votes }
import ../testing/five { opening_on_fares }
import ../testing/page { edit_minutes, open_meeting, plain_words, reword }

with test_tabs

test "the dialog shows what a correction would do, and nothing changes until it's saved" {
  tab = open_meeting(exit_and_two_votes)
  tab.click(css("#sentence-3"))
  tab.type(plain_words, "Wu left.")
  expect tab.texts(css(".effect")) == ["5 ballots would change."]
  expect tab.texts(css(".previewed li")) == ["Left: Wu Tsung-han"]
  expect tab.texts(css("#vote-2 dt")) == ["No, recorded (1)", "Unknown (4)"]
  expect tab.count(css(".sentence.missed")) == 1 and tab.count(css(".flag")) == 1

  tab.click("Save the correction")
  expect tab.texts(css(".meanings li")) == ["Left: Wu Tsung-han"]
  expect tab.texts(css("dialog blockquote"))
    == ["Councilor Wu exited the chamber. Corrected: “Wu left.”"]
  expect tab.is_visible("This correction is saved.")

  tab.reload()
  expect tab.texts(css("#sentence-3"))
    == ["3Councilor Wu exited the chamber. Corrected: “Wu left.”"]
  expect tab.texts(css("#vote-2 dt")) == ["Yes, deduced (3)", "No, recorded (1)", "Absent (1)"]
  expect tab.count(css(".sentence.missed")) == 0 and tab.count(css(".flag")) == 0
}

test "a change to a correction is counted from the ballots that are shown" {
  tab = open_meeting(exit_and_two_votes)
  reword(tab, 3, "Wu left.")
  tab.click(css("#sentence-3"))
  expect tab.value(plain_words) == "Wu left."
  tab.type(plain_words, "Wu walked out.")
  expect tab.texts(css(".effect")) == ["0 ballots would change."]
  tab.type(plain_words, "Wu vanished.")
  expect tab.texts(css(".effect")) == ["5 ballots would change."]
  expect tab.has_text(css(".previewed"), "It’s underlined")
}

test "refused words are given a reason, and can't be saved" {
  tab = open_meeting(
    "The motion passed 3:2, with Councilors Tsai and Wu opposed. Motion 2 passed 4-1."
  )
  for (number, words, reason) in [
    (3, " ", "The words are blank. Type a sentence, or mark this one as meaning nothing."),
    (3, "It passed 3-2. Tsai and Wu voted against.", "The words are more than one sentence."),
    (3, "It passed 4-1.", "The words give a tally with 4, a number that the original lacks."),
    (3, "It passed unanimously.", "The words make a vote unanimous, and the original doesn’t."),
    (4, "It failed 1-4.", "The words change or drop a tally that was read in the original."),
  ] {
    tab.click(css("#sentence-{number}"))
    tab.type(plain_words, words)
    expect tab.texts(css(".preview")) == [reason] and tab.is_disabled("Save the correction")
    tab.press("enter")
    tab.click("Close")
    expect tab.count(css(".correction")) == 0
  }
}

test "one click marks an underlined sentence as meaning nothing, and it can be removed" {
  tab = open_meeting(applause)
  tab.click("Flags 2")
  tab.click("Sentence 3 means nothing")
  expect tab.texts(css(".second-look")) == ["§6 Councilor Wu applauded."]
  expect tab.texts(css("#sentence-3")) == ["3Councilor Chen applauded. Corrected: means nothing"]
  tab.click("Motions")
  expect tab.texts(css(".vote dt")) == ["Yes, deduced (5)", "Yes, deduced (4)", "Unknown (1)"]

  tab.click(css("#sentence-3"))
  expect tab.is_checked("This sentence means nothing")
  tab.click("Remove the correction")
  expect tab.texts(css(".vote dt"))
    == ["Yes, deduced (4)", "Unknown (1)", "Yes, deduced (3)", "Unknown (2)"]
  expect tab.count(css(".correction")) == 0
}

test "the dialog says that a vote would be removed, and Flags then has a note" {
  tab = open_meeting(
    "The Finance Committee met on 3 May. It approved the proposal unanimously. The motion passed 3-2, with Councilors Tsai and Wu opposed."
  )
  tab.click(css("#sentence-4"))
  tab.click("This sentence means nothing")
  expect tab.texts(css(".effect")) == ["0 ballots would change, and 1 vote would be removed."]
  tab.click("Save the correction")
  tab.click("Close")
  tab.click("Flags 1")
  expect tab.texts(css(".flag"))
    == ["Note. Without corrections, sentence 4 would have been a vote. §4"]
  expect tab.texts(css(".card blockquote"))
    == ["It approved the proposal unanimously. Corrected: means nothing"]
}

test "words that are being typed don't pass to another sentence when another tab edits the minutes" {
  set_time_limit(120s)
  tab = open_meeting(exit_and_two_votes)
  tab.click(css("#sentence-3"))
  tab.type(plain_words, "Wu left.")
  edit_minutes(open_tab("/"), "Yuelan County Council\n{opening_on_fares}{exit_and_two_votes}")
  expect tab.texts(css("dialog blockquote")) == ["Motion 1: Bus fares"]
  expect tab.value(plain_words) == ""
}

test "two tabs keep each other's corrections" {
  tab = open_meeting(applause)
  other = open_tab("/")
  tab.click(css("#sentence-3"))
  tab.type(plain_words, "Chen spoke.")
  reword(other, 6, "Wu spoke.")
  tab.click("Save the correction")
  expect other.texts(css(".vote dt")) == ["Yes, deduced (5)", "Yes, deduced (5)"]
}

test "work that was saved before there were corrections still opens" {
  tab = open_tab("/")
  tab.store(
    :local,
    "minutes-to-votes",
    `{"minutes":"It passed 1-0.","roster_text":"Ho An-an","phrasebook":{"changed":[]},"losing_order":"unsettled"}`,
  )
  tab.reload()
  expect tab.texts(css("#vote-1 dd")) == ["Ho An-an"]
}
