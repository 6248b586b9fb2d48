// The best day and the best season, in each mode and across tabs.
import test_tabs { css, open_tab, role, wait }
import ../helpers { last_figure, open_game, open_season, use_fewest_frames, wait_for_nightfall }
import ../rules/players { season_of }

with test_tabs

test "the first screen shows the best day, unless there is none that can be read" {
  tab = open_tab("/")
  expect tab.count(css(".best")) == 0
  tab.store(:local, "records", `{"best":1}`)
  expect tab.texts(css(".best")) == ["Your best day brought 1 dropping."]
  tab.store(:local, "records", each(`{"best":-4}`, "nonsense"))
  tab.reload()
  expect tab.count(css(".best")) == 0 and tab.is_visible("Open for the day")
}

test "a report calls its catch a new best just while no tab has beaten it, saved or not" {
  set_time_limit(400s)
  (is_season, is_full) = (each(true, false), each(true, false))
  tab = if is_season { open_season(season_of([26, 31, 33])) } else { open_game() }
  use_fewest_frames(tab)
  if is_season { tab.click("Start day 4") }
  tab.set_storage_full(is_full)
  wait_for_nightfall(tab)
  tab.set_storage_full(false)

  // Another tab saves a worse catch if this one's is missing, then the same, and then better ones.
  (key, caught) = if is_season { ("season_records", 95) } else { ("records", 4) }
  for elsewhere in (if is_full { caught - 1 } else { caught })..=caught + 2 {
    tab.store(:local, key, "\{\"best\":{elsewhere},\"best_as_naturalist\":200}")
    shown = if is_season { tab.texts(css(".report .best")) } else { last_figure(tab) }
    expect shown == match (is_season, elsewhere > caught) {
      (true, false) => ["That's a new best season!"]
      (true, true) => ["Your best season brought {elsewhere}."]
      (false, false) => ["A new best!", "{caught}"]
      (false, true) => ["Your best", "{elsewhere}"]
    }

    expect (tab.count(css(".new-best")) == 1) == (elsewhere <= caught)
    expect (tab.count(role(:alert), showing: "our best") == 1) == (elsewhere < caught)
  }
}

test "after a best that couldn't be saved, a day is judged by every tab's, and is saved" {
  set_time_limit(400s)
  tab = open_game()
  use_fewest_frames(tab)
  tab.set_storage_full(true)
  wait_for_nightfall(tab)
  tab.set_storage_full(false)
  (elsewhere, words) = each((7, "A new best!"), (8, "Your best"))
  tab.store(:local, "records", "\{\"best\":{elsewhere},\"best_as_naturalist\":20}", is_heard: false)

  // Holding the first pitcher all day catches 8.
  tab.click("Play another day")
  tab.key_down("1")
  wait_for_nightfall(tab)
  expect last_figure(tab) == [words, "8"] and tab.count(role(:alert)) == 0
  expect tab.stored(:local, "records") == `{"best":8,"best_as_naturalist":20}`
}

test "a report keeps to the best of the mode that was played, whatever its switch says" {
  set_time_limit(240s)
  tab = open_game()
  use_fewest_frames(tab)
  tab.store(:local, "records", `{"best":30,"best_as_naturalist":2}`)
  wait_for_nightfall(tab)
  expect last_figure(tab) == ["Your best", "30"]
  tab.click(css(".mode-switch input"))
  expect last_figure(tab) == ["Your best", "30"] and tab.count(css(".dial-ring")) > 0

  tab.click("Play another day")
  wait(4.5s)
  expect tab.count(css(".ooze .dial")) == 1 and tab.count(css(".dial-ring")) == 0
  wait_for_nightfall(tab)
  expect last_figure(tab) == ["A new best!", "4"]
  expect tab.stored(:local, "records") == `{"best":30,"best_as_naturalist":4}`
}
