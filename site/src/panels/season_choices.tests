import json
import test_tabs { BrowserTab, becomes_true, css, open_tab, wait }
import ../helpers {
  continue_season, known_day, last_figure, memories_shown, open_season, use_fewest_frames,
  wait_for_nightfall,
}
import ../rules/players { season_of }
import ../rules/season { Season }

with test_tabs

// Returns the day's catch, the season's, and the day's number.
fn score(tab: BrowserTab) -> List<Text> { tab.texts(css(".progress strong, .top-bar .season")) }

fn open_pitchers(tab: BrowserTab) -> Int { tab.count(css(".plant-yours .pitcher")) }

test "a season's first day is the single day, and its second carries on from it" {
  set_time_limit(300s)
  tab = open_tab(known_day)
  use_fewest_frames(tab)
  tab.click("Mute")
  expect not tab.is_visible("Continue the season")
  tab.click("Start a season")
  expect score(tab) == ["0", "Season: 0 of 120", "Day 1 of 4"]
  wait_for_nightfall(tab)
  expect tab.texts(css(".race li")) == ["Lowii 11", "Rajah 9", "Macro 6", "Ephi 6", "You 4"]
  expect last_figure(tab) == ["The season's catch", "4 of 120"]
  expect tab.stored(:local, "records") is none and tab.stored(:local, "season_records") is none

  // A reload gives the same night.
  tab.click("Look around")
  (night, notes) = (tab.screen(), memories_shown(tab))
  continue_season(tab)
  tab.click("Look around")
  expect tab.screen() == night and notes.has("You: 0.2 drops")

  tab.click("Start day 2")
  expect score(tab) == ["0", "Season: 4 of 120", "Day 2 of 4"] and memories_shown(tab) == notes
  expect open_pitchers(tab) == 2 and tab.texts(css(".gauge strong")) == ["15 drops"]
  expect tab.texts(css(".ooze:disabled small")) == ["Opens at 6 in all", "Opens at 12 in all"]
  expect tab.attribute(css(".progress i:first-of-type"), "style") == "left: 8%;"
  tab.key_down("space")
  expect becomes_true(160s, () => open_pitchers(tab) == 3)
  expect score(tab) == ["2", "Season: 6 of 120", "Day 2 of 4"]
}

// Holds Space for a while, and returns what the player can then see of the day.
fn feed_everyone(tab: BrowserTab) -> List<Text> {
  tab.key_down("space")
  expect becomes_true(160s, () => score(tab)[0] == "3")
  tab.key_up("space")
  tab.texts(css(".sign, .notebook small")) + memories_shown(tab)
}

test "an unfinished day restarts from its dawn, with the same luck" {
  set_time_limit(240s)
  tab = open_season(season_of([26]))
  tab.click("Start day 2")
  first_try = feed_everyone(tab)
  if each("reload", "start again") == "reload" {
    tab.reload()
    expect tab.is_visible("Dawn on day 2 of 4, with 26 caught.")
    continue_season(tab)
  } else {
    tab.click("Pause")
    tab.click("Start again")
  }

  expect score(tab) == ["0", "Season: 26 of 120", "Day 2 of 4"] and tab.is_visible("Dusk in 2:45")
  expect feed_everyone(tab) == first_try
}

test "a new season replaces an unfinished one only if the player says so" {
  set_time_limit(120s)
  left = season_of([26])
  tab = open_season(left)
  tab.click("Back to the opening page")
  expect tab.is_visible("The night after day 1 of 4, with 26 caught.")
  tab.click("Start a new season")
  tab.click("Keep it")
  expect tab.stored(:local, "season") == json.encode(left)

  // A single day leaves it alone too.
  tab.click("Open for the day")
  expect score(tab) == ["0"] and open_pitchers(tab) == 1
  tab.reload()
  expect tab.stored(:local, "season") == json.encode(left)
  tab.click("Start a new season")
  tab.click("Replace it")
  expect score(tab) == ["0", "Season: 0 of 120", "Day 1 of 4"]
  expect tab.stored(:local, "season") == json.encode(Season(77, true))
}

test "a season keeps the mode that it started in" {
  set_time_limit(120s)
  is_naturalist = each(true, false)
  tab = open_tab(known_day)
  tab.store(:local, "settings", "\{\"is_muted\":true,\"is_naturalist\":{is_naturalist}}")
  tab.click("Start a season")
  tab.reload()
  tab.click(css(".mode-switch input"))
  expect tab.has_text(css(".season-choices"), "in naturalist mode") == is_naturalist
  tab.click("Continue the season")
  expect (tab.count(css(".dial-ring")) == 0) == is_naturalist
}
