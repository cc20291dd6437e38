import test_tabs { css, open_tab }

import ../sample
import ../text/roster { parse_roster }

with test_tabs

test "the totals cover 13 members in 8 votes" {
  tab = open_tab("/")
  expect tab.texts(css(".totals dt")) == ["31 recorded", "27 deduced", "40 unknown", "6 absent"]
}

test "the page says what's missing" {
  tab = open_tab("/")
  tab.click("Paste new minutes")
  expect tab.is_visible("Paste the minutes to begin")
  tab.type("Text of the minutes", "Nothing happened.")
  tab.click("Go to the roster")
  tab.type("Members, one to a line", "Ho An-an")
  expect tab.has_text(css(".alert"), "No votes were found.")
  tab.click("Export")
  expect tab.is_disabled("Download CSV")
}

test "a cell opens its own evidence, even once the table is sorted" {
  tab = open_tab("/")
  tab.click("Voting table")
  tab.click("Member")
  expect tab.count(css(".vote-key .badge")) == 2
  tab.click("Chou Yi-chun, vote 2: No, deduced")
  expect tab.texts(css("dialog h2")) == ["Chou Yi-chun: No, deduced"]
  expect tab.texts(css("dialog blockquote small")) == ["§12", "§2", "§3", "§8"]
  tab.click("Close")
  tab.click("Tsai Ya-ting, vote 7: Unknown")
  expect tab.texts(css("dialog blockquote small")) == ["§29", "§28", "§23"]
}

test "a download has every row, whatever the preview shows" {
  tab = open_tab("/")
  tab.click("Export")
  expect tab.texts(css("tbody td"))[..4] == ["Lin Mei-hua", "Motion 1", "yes", "deduced"]
  tab.type(css("input[type=search]"), "Panay")
  tab.click("Download CSV")
  tab.click("Download JSON")
  files = tab.downloads()
  expect files.map(file => file.name) == ["votes.csv", "votes.json"]
  expect files[0].text().lines().size == 105
  expect files[1].text().count(`"basis":"deduced"`) == 27
}

test "the timeline follows each arrival and departure" {
  tab = open_tab("/")
  tab.click("Attendance")
  expect tab.texts(css("#track-12 button")) == ["§3", "§13", "§22"]
  expect tab.attribute(css("#track-12 .is-outside"), "aria-label") == "Absent: votes 3 to 5"
  expect tab.texts(css(".movements li > div"))[3..] == [
    "Arrived: Chou Yi-chun",
    "Left: Yang Po-sheng",
    "Arrived: Yang Po-sheng",
    "Left: Tsai Ya-ting",
  ]
  tab.click("Absent: votes 6 to 8")
  expect tab.has_text(css(".cited"), "Tsai Ya-ting left")
}

test "contradictions are listed, and their tallies stay as written" {
  tab = open_tab("/")
  expect tab.texts(css("#vote-6 .tally")) == ["Passed: 9 in favor, 2 against §26"]
  tab.click("Flags 3")
  expect tab.texts(css(".flag")) == [
    "Contradiction. The tally has 2 against, but the minutes name 3. §26",
    "Contradiction. The tally leaves 9 votes without a name, but only 8 other members could have voted. §26",
    "Contradiction. Tsai Ya-ting is named as voting while recorded as absent. §29",
  ]
}

test "unknown names hold back a deduction until they're identified" {
  tab = open_tab("/")
  tab.click("Paste new minutes")
  tab.type(
    "Text of the minutes",
    "Present: Ho, Su, Pan Yi-ting. It passed 2-1, with Councilor Soo opposed.",
  )
  tab.click("Roster")
  tab.type("Members, one to a line", "Ho An-an\nSu Wei")
  tab.click("Flags 3")  // There are two names, and a tally that two members can't fill.
  tab.type("Who is Soo?", "Su Wei")
  tab.click(css("button:not(:disabled)", text: "Add the spelling"))
  tab.click("Add as a new member")
  expect tab.is_visible("Nothing is flagged")
  tab.click("Motions")
  expect tab.texts(css("#vote-1 dd")) == ["Ho An-an, Pan Yi-ting", "Su Wei"]
}

test "each cell is drawn as its member voted" {
  tab = open_tab("/")
  tab.click("Voting table")
  symbols = [
    ".absent", ".basis-deduced.tone-no", ".basis-unknown", ".basis-deduced.tone-yes",
    ".basis-recorded.abstain",
  ]
  for at, symbol in symbols {
    expect tab.count(css("[aria-label^='Chou Yi-chun, vote {at + 1}:'] {symbol}")) == 1
  }
}

test "a bar spans the votes that it covers" {
  tab = open_tab("/")
  tab.click("Attendance")
  expect (tab.attribute(css("#track-12 .is-outside"), "style") else "").contains("3 / 6")
}

test "each vote shows its own flags, and no deduction beside one that isn't a note" {
  tab = open_tab("/")
  tab.click("Paste new minutes")
  tab.type(
    "Text of the minutes",
    """
      All members were present.
      Motion 1 passed unanimously.
      Ayes: Ho, Su
      Motion 2 passed 3-0, with Ho in favor.
      Motion 3 passed 1-2.
      Motion 4 was withdrawn.
      Motion 5 passed unanimously, with Pan absent due to illness.
      """,
  )
  tab.click("Roster")
  tab.type("Members, one to a line", "Ho An-an\nSu Wei\nPan Yi-ting")
  expect [1, 2, 3, 4].map(vote => tab.texts(css(".motion:has(#vote-{vote}) .flag")).join("|")) == [
    "Contradiction. The tally has 3 in favor, but the list has 2 names. §3",
    "Note. The minutes name only 1 of the 3 in favor. §4",
    "Contradiction. The minutes say that this passed, but the tally has no majority in favor. §5",
    "Unclear. Someone may have come or gone, but it isn’t clear who, or when. §7",
  ]
  expect [1, 2, 3, 4].map(vote => tab.texts(css("#vote-{vote} dt")).join("|")) == [
    "Yes, recorded (2)|Unknown (1)",
    "Yes, recorded (1)|Yes, deduced (2)",
    "Unknown (3)",
    "Unknown (3)",
  ]
  expect tab.is_visible("Withdrawn or put off, with no vote.")
}

test "a promise to stand aside is flagged on the page, and debate isn't underlined" {
  tab = open_tab("/")
  tab.click("Paste new minutes")
  tab.type(
    "Text of the minutes",
    """
      All members were present.
      Motion 1: Fares
      Co-signers:
      Su Wei
      Pan Yi-ting
      Ho said that he would not vote. It passed unanimously.
      Motion 2: Parks
      Pan Yi-ting seconded the motion. It passed unanimously.
      """,
  )
  tab.click("Done")
  tab.click("Roster")
  tab.type("Members, one to a line", "Ho An-an\nSu Wei\nPan Yi-ting")
  expect tab.texts(css("#vote-1 dt")) == ["Unknown (3)"]
  expect tab.texts(css("#vote-2 dt")) == ["Yes, deduced (3)"]
  expect tab.texts(css(".motion .flag")) == [
    "Unclear. This has someone not voting, but the rest of the record leaves no room for that. §4",
  ]

  tab.click("Minutes")
  expect tab.count(css(".sentence.missed")) == 0
  tab.click(css("#sentence-4"))
  expect tab.texts(css(".meanings li")) == ["Only spoken of as not voting: Ho An-an"]
}

test "an underlined sentence costs its member a vote, until it's marked as harmless" {
  tab = open_tab("/")
  tab.click("Paste new minutes")
  tab.type(
    "Text of the minutes",
    "All members were present. Su seconded it. Pan applauded it. It passed unanimously.",
  )
  tab.click("Done")
  tab.click("Roster")
  tab.type("Members, one to a line", "Ho An-an\nSu Wei\nPan Yi-ting")
  expect tab.texts(css("#vote-1 dt")) == ["Yes, deduced (2)", "Unknown (1)"]
  expect tab.texts(css(".motion .flag")) == [
    "Note. Because of sentence 3, Pan Yi-ting isn’t known to have been in the room, and gets no vote from “unanimously”. §3",
  ]

  tab.click("Attendance")
  expect tab.attribute(css("#track-2 .is-unconfirmed"), "aria-label") == "No longer known: vote 1"
  tab.click("No longer known: vote 1")
  expect tab.texts(css(".sentence.missed")) == ["3Pan applauded it."]
  tab.click(css(".sentence.missed"))
  tab.type("Words that were missed or misread", "applauded")
  tab.type(css("#meaning"), "Means nothing")
  tab.click("Add the phrase")
  tab.click("Close")
  tab.click("Motions")
  expect tab.texts(css("#vote-1 dt")) == ["Yes, deduced (3)"]
}

test "a phone's Voting table has room for the names and four votes, and a wide one has the parties" {
  set_time_limit(120s)
  tab = open_tab("/")
  tab.click("Voting table")
  tab.resize(390, 800)
  expect tab.texts(css("th"))[..5] == ["Member", "1", "2", "3", "4"]
  frame = tab.bounding_box(css(".voting-table"))
  expect frame.x + frame.width <= 390.0
  for member in parse_roster(sample.roster_text).members {
    row = "tr:has([aria-label^='{member.name}, vote 1:'])"
    expect tab.texts(css("{row} td:first-child")) == [member.name]
    expect not tab.overflows_horizontally(css("{row} td:first-child"))
    fourth = tab.bounding_box(css("{row} td:nth-child(5)"))
    expect fourth.x + fourth.width <= frame.x + frame.width
  }

  tab.resize(1280, 800)
  expect tab.texts(css("th"))[..3] == ["Member", "Party", "1"]
  expect tab.texts(css("tbody td"))[..2] == ["Lin Mei-hua", "Harbor Alliance"]
}
