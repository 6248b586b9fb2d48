import test_tabs { css, open_tab }

with test_tabs

test "the day begins with one pitcher, three buds and four rivals" {
  tab = open_tab("/")
  expect tab.count(css(".plant-yours .pitcher")) == 1 and tab.count(css(".bud")) == 3
  expect tab.texts(css(".sign")) == ["Lowii 0", "Rajah 0", "Macro 0", "Ephi 0"]
}
