import test_tabs { BrowserTab, css, open_tab }

import ../testing/five { five_roster, opening_on_fares }
import ../testing/page { edit_minutes }

with test_tabs

const business = """
  The Hill Towns caucus stormed out. Councilor Lin pointed out that a similar motion failed 2-3 in 2019. The motion passed unanimously.
  Motion 2 (Roads)
  The motion was tabled.
  The council then took up Motion 3. Councilor Wu waved. It passed by three votes against one, with Hill Towns opposed.
  """

fn open_walkout() -> BrowserTab {
  tab = open_tab("/")
  tab.click("Roster")
  tab.type("Members, one to a line", five_roster)
  edit_minutes(tab, "{opening_on_fares}{business}")
  tab
}

test "a caucus's walkout is underlined, and costs its votes until it's marked as meaning nothing" {
  set_time_limit(120s)
  tab = open_walkout()
  expect tab.texts(css(".sentence.missed"))
    == ["3The Hill Towns caucus stormed out.", "9Councilor Wu waved."]
  expect tab.texts(css("#vote-1 dt")) == ["Yes, deduced (3)", "Unknown (2)"]
  expect tab.texts(css("#vote-2 dt")) == ["No, recorded (1)", "Unknown (4)"]
  expect tab.screen().contains(
    "Because of sentence 9, Wu Tsung-han isn’t known to have been in the room, and doesn’t get their party’s vote."
  )

  tab.click("Flags 4")
  tab.click("Sentence 3 means nothing")
  tab.click("Motions")
  expect tab.texts(css("#vote-1 dt")) == ["Yes, deduced (5)"]
}

test "a sentence's dialog says that it was debate, or moved the floor" {
  set_time_limit(120s)
  tab = open_walkout()
  for (number, meaning) in [
    (4, "Only said in debate, so it’s no vote or result"),
    (7, "Referred or put aside, and still undecided"),
    (8, "Taken up: Motion 3"),
  ] {
    tab.click(css("#sentence-{number}"))
    expect tab.texts(css(".meanings:not(.previewed) li")) == [meaning]
    tab.click("Close")
  }
}
