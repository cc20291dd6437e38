// A reader can tell the council's record from the volunteer's judgment, at every stage.
import test_tabs { BrowserTab, css }

import ../testing/desk { applause, exit_and_two_votes }
import ../testing/five { five_roster }
import ../testing/page { open_meeting, reword }

with test_tabs

fn evidence_for(tab: BrowserTab, cell: Str) -> List<Text> {
  tab.click(cell)
  lines = tab.texts(css("dialog .stack > :is(p, blockquote)"))
  tab.click("Close")
  lines
}

test "Motions marks just the ballots that differ" {
  tab = open_meeting(exit_and_two_votes)
  expect tab.count(css(".corrected")) == 0 and tab.count(css(".totals dt")) == 4
  reword(tab, 3, "Wu left.")
  expect tab.texts(css(".vote dd")) == [
    "Lin Mei-hua, Chen Kuan-yu, Huang Chih-wei, Tsai Ya-ting",
    "Wu Tsung-han corrected",
    "Lin Mei-hua corrected, Chen Kuan-yu corrected, Huang Chih-wei corrected",
    "Tsai Ya-ting",
    "Wu Tsung-han corrected",
  ]
  expect tab.count(css(".chamber .corrected")) == 5
  expect tab.attribute(css("#vote-1 .chamber g:has(> .ballot > .corrected)"), "data-tip")
    == "Wu Tsung-han: Absent, corrected"
  expect tab.texts(css(".totals dt"))
    == ["1 recorded", "7 deduced", "0 unknown", "2 absent", "5 corrected"]
}

test "the Voting table marks just the ballots that differ, and says what each would have been" {
  set_time_limit(120s)
  tab = open_meeting(exit_and_two_votes)
  reword(tab, 3, "Wu left.")
  tab.click("Voting table")
  expect tab.count(css("tbody .corrected")) == 5
  expect tab.count(css("tbody [aria-label$=corrected] .corrected")) == 5
  expect evidence_for(tab, "Wu Tsung-han, vote 1: Absent, corrected") == [
    "Corrected. Without corrections, it would have been: unknown.",
    "As corrected: The minutes have this member out of the room when the vote was taken.",
    "§3 Councilor Wu exited the chamber. Corrected: “Wu left.”",
  ]
  expect evidence_for(tab, "Tsai Ya-ting, vote 2: No, recorded")
    == ["The minutes say so by name.", "§6 The motion passed 3-1, with Councilor Tsai opposed."]
}

test "the evidence has a correction that only the uncorrected ballot cites" {
  set_time_limit(120s)
  tab = open_meeting(applause)
  reword(tab, 3, "Chen spoke.")
  tab.click("Voting table")
  expect evidence_for(tab, "Chen Kuan-yu, vote 1: Yes, deduced, corrected").last_items(2) == [
    "These corrections bear on it too.",
    "§3 Councilor Chen applauded. Corrected: “Chen spoke.”",
  ]
}

test "a contradiction that was removed is a note on its vote" {
  tab = open_meeting("The motion passed 4-1, with Councilors Tsai and Wu opposed.")
  reword(tab, 3, "The motion passed 4-1, with Wu opposed.")
  expect tab.texts(css("#vote-1 dt")) == ["Yes, deduced (4)", "No, recorded (1)"]
  expect tab.texts(css("#vote-1 .correction"))
    == ["Corrected: “The motion passed 4-1, with Wu opposed.”"]
  expect tab.texts(css(".motion .flag-note")) == [
    "Note. Without corrections, this would be a contradiction. The tally has 1 against, but the minutes name 2. §3",
    "Note. Without corrections, this would be a contradiction. The tally leaves 4 votes without a name, but only 3 other members could have voted. §3",
  ]
}

test "a title that's a corrected sentence has its correction, and so has a row of the export" {
  set_time_limit(120s)
  tab = open_meeting("It passed. Ferries won the day, 5:0.")
  reword(tab, 4, "The motion passed 5-0.")
  quoted = "Corrected: “The motion passed 5-0.”"
  expect tab.texts(css(".motion:has(#vote-2) hgroup > *"))[1..]
    == ["Ferries won the day, 5:0", quoted]
  tab.click("Voting table")
  expect tab.texts(css(".vote-key li"))
    == ["Motion 1: Bus fares", "Motion: Ferries won the day, 5:0 {quoted}"]
  tab.click("Export")
  expect tab.texts(css("tbody tr:last-child td"))[2..]
    == ["yes", "deduced", "§4 Ferries won the day, 5:0. {quoted}", "no such vote"]
  tab.click("Download CSV")
  expect tab.downloads()[0].text().trim_end().ends_with(",no such vote,4: “The motion passed 5-0.”")
}

test "an underlined correction is shown under “Worth a second look”" {
  tab = open_meeting("Wu exited. It passed unanimously.")
  reword(tab, 3, "Wu vanished.")
  tab.click("Flags 1")
  expect tab.texts(css(".second-look")) == ["§3 Wu exited. Corrected: “Wu vanished.”"]
}

test "a party's vote is marked in the minutes, and its evidence says whom they name" {
  set_time_limit(120s)
  sentence = "The motion passed 3-2, with the Hill Towns caucus opposed."
  tab = open_meeting(sentence)
  tab.click("Roster")
  tab.type("Members, one to a line", five_roster)
  tab.click("Minutes")
  expect tab.texts(css("#sentence-3 mark")) == ["passed", "3-2", "the Hill Towns caucus", "opposed"]
  tab.click(css("#sentence-3"))
  expect tab.texts(css("dialog .meanings li")).last()
    == "Named as against: the members of Hill Towns"
  tab.click("Close")
  tab.click("Voting table")
  expect tab.texts(css(".totals dt")) == ["2 recorded", "3 deduced", "0 unknown", "0 absent"]
  expect evidence_for(tab, "Wu Tsung-han, vote 1: No, recorded")
    == ["The minutes name Hill Towns, their party, and not them.", "§3 {sentence}"]
}
