import test_tabs { css, open_tab }

with test_tabs

test "the totals cover 13 members in 8 votes" {
  tab = open_tab("/")
  expect tab.texts(css(".totals dt")) == ["31 recorded", "27 deduced", "40 unknown", "6 absent"]
}

test "the page says what's missing" {
  tab = open_tab("/")
  tab.click("Paste new minutes")
  expect tab.is_visible("Paste the minutes to begin")
  tab.type("Text of the minutes", "Nothing happened.")
  tab.click("Go to the roster")
  tab.type("Members, one to a line", "Ho An-an")
  expect tab.has_text(css(".alert"), "No votes were found.")
  tab.click("Export")
  expect tab.is_disabled("Download CSV")
}

test "a cell opens its own evidence, even once the table is sorted" {
  tab = open_tab("/")
  tab.click("Voting table")
  tab.click("Member")
  expect tab.count(css(".vote-key .badge")) == 2
  tab.click("Chou Yi-chun, vote 2: No, deduced")
  expect tab.texts(css("dialog h2")) == ["Chou Yi-chun: No, deduced"]
  expect tab.texts(css("dialog blockquote small")) == ["§12", "§2", "§3", "§8"]
  tab.click("Close")
  tab.click("Tsai Ya-ting, vote 7: Unknown")
  expect tab.texts(css("dialog blockquote small")) == ["§29", "§28", "§23"]
}

test "a download has every row, whatever the preview shows" {
  tab = open_tab("/")
  tab.click("Export")
  expect tab.texts(css("tbody td"))[..4] == ["Lin Mei-hua", "Motion 1", "yes", "deduced"]
  tab.type(css("input[type=search]"), "Panay")
  tab.click("Download CSV")
  tab.click("Download JSON")
  files = tab.downloads()
  expect files.map(file => file.name) == ["votes.csv", "votes.json"]
  expect files[0].text().lines().size == 105
  expect files[1].text().count(`"basis":"deduced"`) == 27
}
