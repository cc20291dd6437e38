import test_tabs { css, open_tab }

with test_tabs

test "the words that were used are marked, and talk is not" {
  tab = open_tab("/")
  expect tab.texts(css("#sentence-7 mark"))
    == ["passed", "nine to two", "Councilors Wu Tsung-han", "Chang Hui-ju", "opposed"]
  expect tab.has_text(css("#sentence-6"), "failed five to six")
    and tab.count(css("#sentence-6 mark")) == 0
}
