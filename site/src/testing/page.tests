// Steps that the tests of several views take on the page.
import test_tabs { BrowserTab, css, open_tab }

import ./five { opening_on_fares }

with test_tabs

// The business that's given begins at sentence 3.
pub fn open_meeting(business: Str) -> BrowserTab {
  tab = open_tab("/")
  tab.click("Roster")
  tab.type(
    "Members, one to a line",
    "Lin Mei-hua\nChen Kuan-yu\nHuang Chih-wei\nTsai Ya-ting\nWu Tsung-han",
  )
  edit_minutes(tab, "{opening_on_fares}{business}")
  tab
}

pub fn edit_minutes(tab: BrowserTab, minutes: Str) {
  tab.click("Minutes")
  tab.click("Edit")
  tab.type("Text of the minutes", minutes)
  tab.click("Done")
}

pub const plain_words = "One plain sentence to read in its place"

pub fn reword(tab: BrowserTab, number: Int, words: Str) {
  tab.click(css("#sentence-{number}"))
  tab.type(plain_words, words)
  tab.click("Save the correction")
  tab.click("Close")
}
