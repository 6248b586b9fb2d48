// Mute and Naturalist mode.
import test_tabs { css, open_tab, role, wait }
import ../helpers { known_day, use_fewest_frames }

with test_tabs

test "muting lasts through a reload" {
  tab = open_tab("/")
  expect tab.attribute("Mute", "aria-pressed") == "false"
  tab.click("Mute")
  tab.reload()
  expect tab.attribute("Mute", "aria-pressed") == "true"
}

test "a naturalist gets the seconds and no hints, and has a record apart" {
  set_time_limit(180s)
  tab = open_tab(known_day)
  tab.store(:local, "records", `{"best":30}`)
  tab.click("Mute")
  tab.click(css(".mode-switch input"))
  tab.reload()
  expect tab.is_checked(css(".mode-switch input")) and tab.count(css(".best")) == 0
  tab.click("Open for the day")
  wait(4.1s)
  expect tab.texts(css("#pitcher-0 text, #pitcher-0 small")) == ["2s", "Takes 7s"]
  expect tab.count(css(".dial-ring, .dial-ready, .dial-empty, .ooze.ready, .coach p")) == 0

  // Switching back partway through, even from another tab, doesn't change this day.
  tab.store(:local, "settings", `{"is_naturalist":false,"is_muted":true}`)
  tab.key_down("1")
  use_fewest_frames(tab)
  wait(220s)
  expect tab.is_visible("A new best!")
  caught = tab.texts(css(".progress strong"))[0]
  expect tab.stored(:local, "records") == "\{\"best\":30,\"best_as_naturalist\":{caught}}"
}

test "settings that can't be saved have one warning, and are saved with the next that can" {
  tab = open_tab(known_day)
  tab.set_storage_full(true)
  tab.click("Mute")
  expect tab.count(role(:alert)) == 1 and tab.count(css(".stage [role=alert]")) == 1
  tab.click(css(".mode-switch input"))
  expect tab.texts(role(:alert)) == ["Your settings couldn't be saved."]
  expect tab.count(css(".mode-switch + [role=alert]")) == 1

  tab.set_storage_full(false)
  tab.click("Mute")
  expect tab.count(role(:alert)) == 0
  tab.reload()
  expect tab.attribute("Mute", "aria-pressed") == "false"
  expect tab.is_checked(css(".mode-switch input"))
}
