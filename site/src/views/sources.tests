import test_tabs { css, open_tab }

with test_tabs

test "pasted minutes and a roster give votes, which outlast a reload" {
  tab = open_tab("/")
  tab.click("Paste new minutes")
  expect tab.is_focused("Text of the minutes") and tab.is_disabled("Done")
  tab.type("Text of the minutes", "The motion passed two to one, with Ho opposed.")
  tab.click("Roster")
  expect tab.value("Members, one to a line") == ""
  tab.type("Members, one to a line", "Ho An-an\nSu Wei\nPan Yi\nHO Anan")
  expect tab.is_visible("3 members") and tab.has_text(css(".alert"), "HO Anan is listed more")
  tab.reload()
  expect tab.texts(css("#vote-1 dd")) == ["Su Wei, Pan Yi", "Ho An-an"]

  tab.click("Paste new minutes")
  tab.click("Roster")
  expect tab.is_visible("3 members")
}

test "clearing can be undone, even after a second click" {
  tab = open_tab("/")
  tab.click("Paste new minutes")
  tab.click("Paste new minutes")
  expect tab.count(css(".motion")) == 0
  tab.click("Undo")
  expect tab.count(css(".motion")) == 6
}

test "a text file replaces the minutes, and any other file leaves them" {
  tab = open_tab("/")
  tab.click("Edit")
  tab.add_file("scan.pdf", "application/pdf", [0xff, 0xc0, 0x80])
  tab.type(css("input[type=file]"), "scan.pdf")
  expect tab.has_text(css(".toast"), "isn’t plain UTF-8") and tab.count(css(".motion")) == 6
  tab.add_file("minutes.txt", "text/plain", "The motion failed.".bytes)
  tab.type(css("input[type=file]"), "minutes.txt")
  expect tab.value("Text of the minutes") == "The motion failed."
}
