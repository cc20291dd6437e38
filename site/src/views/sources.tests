import test_tabs { BrowserTab, css, open_tab, wait }

with test_tabs

test "pasted minutes and a roster give votes, which outlast a reload" {
  tab = open_tab("/")
  tab.click("Paste new minutes")
  expect tab.is_focused("Text of the minutes") and tab.is_disabled("Done")
  tab.type("Text of the minutes", "The motion passed two to one, with Ho opposed.")
  tab.click("Roster")
  expect tab.value("Members, one to a line") == ""
  tab.type("Members, one to a line", "Ho An-an\nSu Wei\nPan Yi\nHO Anan")
  expect tab.is_visible("3 members") and tab.has_text(css(".alert"), "HO Anan is listed more")
  tab.reload()
  expect tab.texts(css("#vote-1 dd")) == ["Su Wei, Pan Yi", "Ho An-an"]

  tab.click("Paste new minutes")
  tab.click("Roster")
  expect tab.is_visible("3 members")
}

test "clearing can be undone, even after a second click" {
  tab = open_tab("/")
  tab.click("Paste new minutes")
  tab.click("Paste new minutes")
  expect tab.count(css(".motion")) == 0
  tab.click("Undo")
  expect tab.count(css(".motion")) == 6
}

test "a text file replaces the minutes, and any other file leaves them" {
  tab = open_tab("/")
  tab.click("Edit")
  tab.add_file("scan.pdf", "application/pdf", [0xff, 0xc0, 0x80])
  tab.type(css("input[type=file]"), "scan.pdf")
  expect tab.has_text(css(".toast"), "isn’t plain UTF-8") and tab.count(css(".motion")) == 6
  tab.add_file("minutes.txt", "text/plain", "The motion failed.".bytes)
  tab.type(css("input[type=file]"), "minutes.txt")
  expect tab.value("Text of the minutes") == "The motion failed."
}

test "a phrase that's taught from a sentence changes the votes, and is kept" {
  tab = open_tab("/")
  tab.click("Edit")
  tab.type("Text of the minutes", "Councilor Wu slipped away. The motion passed 12-0.")
  tab.click("Done")
  expect tab.texts(css("#vote-1 dt")) == ["Unknown (13)"]
  tab.click("Flags")
  expect tab.texts(css(".second-look")) == ["§1 Councilor Wu slipped away."]

  tab.click(css(".sentence.missed"))
  tab.type("Words that were missed or misread", "ran off")
  expect tab.is_disabled("Add the phrase")
    and tab.is_visible("Those words aren’t in this sentence.")
  tab.type("Words that were missed or misread", "slipped away")
  tab.click("Add the phrase")
  expect tab.texts(css(".meanings li")) == ["Left: Wu Tsung-han"]
  tab.reload()
  expect tab.texts(css("#vote-1 dt")) == ["Yes, deduced (12)", "Absent (1)"]
}

test "a phrase can be given another meaning, and reset" {
  tab = open_tab("/")
  tab.click("Phrases")
  tab.type(css("#phrases-consent"), "unanimously")
  tab.press("enter")
  expect tab.texts(css("#vote-4 dt")).has("Unknown (11)")
  tab.click("Reset the phrases")
  expect tab.texts(css("#vote-4 dt")).has("Yes, deduced (11)")
  tab.click("Undo")
  expect tab.texts(css("#vote-4 dt")).has("Unknown (11)")
}

test "the volunteer says how a losing tally is written" {
  tab = open_tab("/")
  tab.click("Edit")
  tab.type("Text of the minutes", "The motion was defeated seven to four.")
  expect tab.texts(css(".tally")) == ["Failed: tally unclear §1"]
  tab.click("Phrases")
  tab.type(css("#losing-order"), "Seven were against")
  expect tab.texts(css(".tally")) == ["Failed: 4 in favor, 7 against §1"]
}

test "the page shows a committee's vote, a list and a dissent as they were read" {
  tab = open_tab("/")
  tab.click("Paste new minutes")
  tab.type(
    "Text of the minutes",
    """
      All members were present, apart from Councilor Pan.
      Motion 1: Fares
      The Finance Committee approved it unanimously. It passed 3-2, with these members opposed:
      1. Ho An-an
      2. Su Wei
      Motion 2: Parks
      The motion failed 1-4, with Councilor Ho dissenting.
      """,
  )
  tab.click("Roster")
  tab.type("Members, one to a line", "Ho An-an\nSu Wei\nPan Yi\nLo Chi\nMa Li\nKe Fan")
  tab.click("Minutes")
  tab.click("Done")
  expect tab.texts(css("#vote-1 dd")) == ["Lo Chi, Ma Li, Ke Fan", "Ho An-an, Su Wei", "Pan Yi"]
  expect tab.texts(css("#vote-2 dt")) == ["Unknown (5)", "Absent (1)"]
  expect tab.has_text(css("#sentence-4"), "these members opposed: Ho An-an, Su Wei")

  tab.click(css("#sentence-3"))
  expect tab.texts(css(".meanings li")) == ["A committee’s vote, which isn’t the council’s"]
  tab.click("Close")
  tab.click(css("#sentence-6"))
  expect tab.texts(css(".meanings li")).last()
    == "Named as against: Ho An-an, unless the question failed"
  tab.click("Close")
  tab.click("Flags 1")
  expect tab.texts(css(".flag")) == ["Unclear. It isn’t clear whose vote this describes. §6"]
}

fn open_own_work() -> BrowserTab {
  tab = open_tab("/")
  tab.click("Edit")
  tab.type("Text of the minutes", "Mine passed.")
  tab.click("Roster")
  tab.type("Members, one to a line", "Ho An-an")
  tab
}

// Returns the minutes and the roster.
fn texts_in(tab: BrowserTab) -> (Text, Text) {
  tab.click("Roster")
  roster_text = tab.value("Members, one to a line")
  tab.click("Minutes")
  if tab.is_visible("Edit") { tab.click("Edit") }
  (tab.value("Text of the minutes"), roster_text)
}

test "a look at the sample doesn't cost the volunteer their roster" {
  tab = open_own_work()
  tab.click("Load the sample")
  if each(true, false) { tab.click("Paste new minutes") } else { wait(1m) }
  tab.click("Undo")
  expect texts_in(tab) == ("Mine passed.", "Ho An-an")
}

test "what was typed before an Undo can be had back" {
  tab = open_own_work()
  tab.click("Paste new minutes")
  tab.type("Text of the minutes", "New work.")
  tab.click("Undo")
  expect texts_in(tab) == ("Mine passed.", "Ho An-an")
  tab.click("Undo")
  expect texts_in(tab) == ("New work.", "Ho An-an")
}

test "whatever buttons are pressed, the last work that they displaced is one Undo away" {
  tab = open_own_work()
  tab.click(each("Paste new minutes", "Load the sample"))
  match each(0..4) {
    0 => tab.click("Paste new minutes")
    1 => if tab.is_visible("Load the sample") { tab.click("Load the sample") }
    2 => open_tab("/").click("Paste new minutes")
    else => {
      tab.click("Roster")
      tab.type("Members, one to a line", "Su Wei")
    }
  }

  latest = texts_in(tab)
  tab.click("Undo")
  expect texts_in(tab) == ("Mine passed.", "Ho An-an")
  if latest.1 == "Su Wei" {
    tab.click("Undo")
    expect texts_in(tab) == latest
  }
}

test "a phrase that's added between a reset and its Undo can be had back" {
  tab = open_tab("/")
  tab.click("Phrases")
  tab.type(css("#phrases-left"), "slipped away")
  tab.press("enter")
  tab.click("Reset the phrases")
  tab.type(css("#phrases-consent"), "unanimously")
  tab.press("enter")
  tab.click("Undo")
  expect tab.texts(css("#vote-4 dt")).has("Yes, deduced (11)")
  tab.click("Undo")
  expect tab.texts(css("#vote-4 dt")).has("Unknown (11)")
}
