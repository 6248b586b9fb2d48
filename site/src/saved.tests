import test_tabs { css, open_tab }

test "the first screen shows the best day, unless there is none that can be read" with test_tabs {
  tab = open_tab("/")
  expect tab.count(css(".best")) == 0
  tab.store(:local, "records", `{"best":1}`)
  expect tab.texts(css(".best")) == ["Your best day brought 1 dropping."]
  tab.store(:local, "records", each(`{"best":-4}`, "nonsense"))
  tab.reload()
  expect tab.count(css(".best")) == 0 and tab.is_visible("Open for the day")
}
