import test_tabs { BrowserTab, becomes_true, css, open_tab, role, wait }
import ./helpers { is_oozing, open_game, open_season, use_fewest_frames }
import ./rules/players { season_of }

with test_tabs

fn clock(tab: BrowserTab) -> Text { tab.texts(role(:timer)).join("") }

test "the plant plays by itself until the player starts, and then the day is new" {
  set_time_limit(120s)
  tab = open_tab("/")
  tab.click("Mute")
  tab.reload()
  tab.set_frame_rate(10)
  expect becomes_true(3s, () => is_oozing(tab))
  tab.press("space")
  expect clock(tab) == "Dusk in 2:45" and not is_oozing(tab)
  expect tab.texts(css(".progress p")) == ["0 droppings", "Flower at 24"]
  expect becomes_true(9s, () => tab.count(css(".ooze.ready")) == 1)
}

test "the demonstration starts over at nightfall, and sets no record" {
  set_time_limit(240s)
  tab = open_tab("/")
  use_fewest_frames(tab)
  morning = tab.count(css(".wasted"))
  wait(100s)
  expect tab.count(css(".wasted")) > morning + 10
  expect becomes_true(60s, () => tab.count(css(".wasted")) == morning)
  expect tab.is_visible("Open for the day") and tab.stored(:local, "records") is none
}

test "a dropping takes the same time at any frame rate" {
  set_time_limit(120s)
  tab = open_game()
  tab.set_frame_rate(each(7, 30, 144))
  wait(8.9s)
  expect tab.count(css(".wasted, .catch")) == 0
  wait(0.35s)
  expect tab.count(css(".wasted, .catch")) == 1
}

test "the forest moves on by only a quarter of a second after a stall" {
  set_time_limit(120s)
  tab = open_game()
  tab.set_frame_rate(1)
  wait(18.5s)
  expect clock(tab) == "Dusk in 2:41"
}

test "a pause stops the clock, and lets go of the nectar" {
  set_time_limit(120s)
  tab = open_game()
  wait(2.5s)
  tab.key_down("1")
  match each("button", "key", "hidden") {
    "button" => tab.click("Pause")
    "key" => tab.press("p")
    else => {
      tab.hide()
      tab.show()
    }
  }

  wait(60s)
  expect clock(tab) == "Dusk in 2:43" and not is_oozing(tab)
  tab.click("Carry on")
  wait(1s)
  expect clock(tab) == "Dusk in 2:42" and not is_oozing(tab)
}

test "Space doesn't press Pause, nor Carry on if it was already down" {
  set_time_limit(120s)
  tab = open_game()
  tab.focus("Pause")
  tab.press("space")
  expect not tab.is_visible("Paused")
  tab.key_down("space")
  tab.press("escape")
  tab.key_repeat("space")
  tab.key_up("space")
  expect tab.is_visible("Paused")
  tab.press("space")
  expect not tab.is_visible("Paused")
}

test "starting again throws away the day so far" {
  set_time_limit(120s)
  tab = open_game()
  tab.key_down("1")
  wait(9.5s)
  expect tab.texts(css(".progress p")) == ["1 dropping", "Flower at 24"]
  tab.click("Pause")
  tab.click("Start again")
  expect tab.texts(css(".progress strong, .gauge strong")) == ["0", "15 drops"]
  expect clock(tab) == "Dusk in 2:45"
}

test "clicking and typing at random breaks nothing" {
  set_time_limit(240s)
  tab = open_game()
  use_fewest_frames(tab)
  tab.run_random_steps(40)
}

test "the clock and the buttons say when night has fallen" {
  set_time_limit(180s)
  tab = open_game()
  use_fewest_frames(tab)
  wait(166s)
  expect clock(tab) == "Last orders" and tab.has_text(css(".dock"), "Hold to ooze")
  wait(40s)
  tab.click("Look around")
  expect clock(tab) == "Nightfall"
  expect tab.texts(css(".occupant small"))
    == ["Until dawn", "Until dawn", "Opens at 6", "Opens at 12"]
}

test "clicking and typing at random breaks nothing on a season's night" {
  set_time_limit(240s)
  open_season(season_of([26, 31])).run_random_steps(40)
}
