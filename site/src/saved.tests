import test_tabs { css, open_tab, wait }
import ./helpers { known_day }

test "the first screen shows the best day, unless there is none that can be read" with test_tabs {
  tab = open_tab("/")
  expect tab.count(css(".best")) == 0
  tab.store(:local, "records", `{"best":1}`)
  expect tab.texts(css(".best")) == ["Your best day brought 1 dropping."]
  tab.store(:local, "records", each(`{"best":-4}`, "nonsense"))
  tab.reload()
  expect tab.count(css(".best")) == 0 and tab.is_visible("Open for the day")
}

test "a naturalist gets the seconds and no hints, and has a record apart" with test_tabs {
  set_time_limit(180s)
  tab = open_tab(known_day)
  tab.store(:local, "records", `{"best":30}`)
  tab.click("Mute")
  tab.click(css(".mode-switch input"))
  tab.reload()
  expect tab.is_checked(css(".mode-switch input")) and tab.count(css(".best")) == 0
  tab.click("Open for the day")
  wait(4.1s)
  expect tab.texts(css("#pitcher-0 text, #pitcher-0 small")) == ["2s", "Takes 7s"]
  expect tab.count(css(".dial-ring, .dial-ready, .dial-empty, .ooze.ready, .coach p")) == 0

  // Switching back partway through, even from another tab, doesn't change this day.
  tab.store(:local, "settings", `{"is_naturalist":false,"is_muted":true}`)
  tab.key_down("1")
  tab.set_frame_rate(4)
  wait(220s)
  expect tab.is_visible("A new best!")
  caught = tab.texts(css(".progress strong"))[0]
  expect tab.stored(:local, "records") == "\{\"best\":30,\"best_as_naturalist\":{caught}}"
}

test "muting lasts through a reload" with test_tabs {
  tab = open_tab("/")
  expect tab.attribute("Mute", "aria-pressed") == "false"
  tab.click("Mute")
  tab.reload()
  expect tab.attribute("Mute", "aria-pressed") == "true"
}
