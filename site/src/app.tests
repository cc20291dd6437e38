import json
import test_tabs { css, open_tab }

import ./report/rows { Row }

with test_tabs

test "README.md's example gives the export that it shows" {
  set_time_limit(120s)
  minutes = """
    All members were present.
    Motion 1: Bus fares
    The motion passed 4-1, with Councilor Wu opposed.
    Motion 2: Parks
    Councilor Tsai left the chamber.
    The motion passed 2-1, with Councilor Huang opposed.
    """
  roster = """
    Lin Mei-hua | Harbor Alliance
    Chen Kuan-yu | Harbor Alliance
    Huang Chih-wei | Independent
    Tsai Ya-ting | Hill Towns
    Wu Tsung-han | Hill Towns
    """
  tab = open_tab("/")
  tab.click("Paste new minutes")
  tab.type("Text of the minutes", minutes)
  tab.click("Done")
  tab.click("Roster")
  tab.type("Members, one to a line", roster)
  tab.click("Export")
  tab.click("Download JSON")

  exported = json.decode<List<Row>>(tab.downloads()[0].text())
  expect exported.all(row => row.flags.is_empty())
  expect exported.map(row => "{row.question}, {row.member}: {row.vote}, {row.basis}") == [
    "Motion 1, Lin Mei-hua: yes, deduced",
    "Motion 1, Chen Kuan-yu: yes, deduced",
    "Motion 1, Huang Chih-wei: yes, deduced",
    "Motion 1, Tsai Ya-ting: yes, deduced",
    "Motion 1, Wu Tsung-han: no, recorded",
    "Motion 2, Lin Mei-hua: unknown, unknown",
    "Motion 2, Chen Kuan-yu: unknown, unknown",
    "Motion 2, Huang Chih-wei: no, recorded",
    "Motion 2, Tsai Ya-ting: absent, recorded",
    "Motion 2, Wu Tsung-han: unknown, unknown",
  ]
}

test "the words that were used are marked, and talk is not" {
  tab = open_tab("/")
  expect tab.texts(css("#sentence-7 mark"))
    == ["passed", "nine to two", "Councilors Wu Tsung-han", "Chang Hui-ju", "opposed"]
  expect tab.has_text(css("#sentence-6"), "failed five to six")
    and tab.count(css("#sentence-6 mark")) == 0
}

test "a vote shows its tally, its names and its reasoning" {
  tab = open_tab("/")
  expect tab.texts(css("#vote-1 .tally")) == ["Passed: 9 in favor, 2 against §7"]
  expect tab.texts(css("#vote-1 dt"))
    == ["Yes, deduced (9)", "No, recorded (2)", "Did not vote, recorded (1)", "Absent (1)"]
  expect tab.texts(css("#vote-1 dd"))[1..]
    == ["Wu Tsung-han, Chang Hui-ju", "Kao Shu-chen", "Chou Yi-chun"]
  expect tab.texts(css("#vote-3 .reasoning")) == [
    "The tally has 8 in favor without a name, and 9 other members could have voted. That leaves more than one possibility.",
  ]
}

test "each seat is drawn as its member voted" {
  tab = open_tab("/")
  expect tab.count(css("#vote-2 .chamber .basis-deduced.tone-no")) == 7
  expect tab.count(css("#vote-2 .chamber .basis-recorded.tone-yes")) == 5
  expect tab.attribute(css("#vote-3 .chamber g:has(> .absent)"), "data-tip")
    == "Yang Po-sheng: Absent"
}

test "amendments are drawn inside their motions" {
  tab = open_tab("/")
  expect tab.count(css(".motion")) == 6
  expect tab.texts(css(".motion:has(#vote-3) hgroup b")) == ["Motion 2", "Amendment 1 to Motion 2"]
}

test "a citation leads to its sentence" {
  tab = open_tab("/")
  tab.click("Show sentence 7")
  expect tab.has_text(css(".cited"), "passed nine to two") and tab.is_focused(css("#sentence-7"))
}

test "a phone shows one half, and a citation crosses to the other" {
  tab = open_tab("/")
  tab.resize(390, 800)
  expect not tab.overflows_horizontally(css("html")) and tab.count(css(".sentence")) == 0
  tab.click("Show sentence 7")
  expect tab.is_focused(css("#sentence-7")) and tab.count(css(".motion")) == 0
  tab.click("Results")
  expect tab.count(css(".motion")) == 6
}

test "random use never breaks the page" {
  set_time_limit(120s)
  open_tab("/").run_random_steps(60)
}

test "each question has its own title and mover" {
  tab = open_tab("/")
  expect tab.texts(css(".amendment hgroup p")) == [
    "Amendment 1 to Motion 2 · moved by Yang Po-sheng §11",
    "Amendment 1 to Motion 3 · moved by Chen Li-fen §16",
  ]
  expect tab.texts(css(".amendment h3"))
    == ["To keep twenty stalls on Temple Street", "To spare the mangroves at the creek mouth"]
}
