// Saved text that can't be read, or couldn't have been played.
import json
import test_tabs { css, open_tab, role }
import ../helpers { known_day, last_figure, use_fewest_frames, wait_for_nightfall }
import ../rules/players { idle_night }

with test_tabs

test "a damaged or impossible season isn't continued, and the bests are kept" {
  set_time_limit(120s)
  good = json.encode(idle_night())
  unpaid = good.replace(`"purchases":[]`, `"purchases":[{"growth":"soft_rim","night":1}]`)
  forged = good.replace(`"caught":[4,`, `"caught":[40,`)

  tab = open_tab(known_day)
  tab.store(:local, "settings", `{"is_muted":true}`)
  tab.store(:local, "records", `{"best":30}`)
  tab.store(:local, "season_records", `{"best":121}`)
  tab.store(:local, "season", good)
  expect tab.is_visible("Continue the season") and tab.count(role(:alert)) == 0

  tab.store(:local, "season", each(good.first_bytes(good.size / 2), unpaid, forged, "null", ""))
  if each(true, false) { tab.reload() }
  expect tab.has_text(role(:alert), "Your saved season is damaged")
  expect not tab.is_visible("Continue the season")
  tab.click("Start a season")
  expect tab.is_visible("Day 1 of 4")

  tab.reload()
  expect tab.is_visible("Continue the season") and tab.count(role(:alert)) == 0
  expect tab.texts(css(".best"))
    == ["Your best day brought 30 droppings.", "Your best season brought 121 droppings."]
}

test "a damaged best day counts as none, and leaves the best season alone" {
  set_time_limit(240s)
  tab = open_tab(known_day)
  tab.click("Mute")
  tab.store(:local, "records", "nonsense")
  tab.store(:local, "season_records", `{"best":121}`)
  tab.reload()
  expect tab.texts(css(".best")) == ["Your best season brought 121 droppings."]
  expect tab.count(role(:alert)) == 0

  use_fewest_frames(tab)
  tab.click("Open for the day")
  wait_for_nightfall(tab)
  expect last_figure(tab) == ["A new best!", "4"]
  tab.reload()
  expect tab.texts(css(".best"))
    == ["Your best day brought 4 droppings.", "Your best season brought 121 droppings."]
}
