// Playing on when the storage is full. panels/save_warning.tests checks where the warning goes.
import json
import test_tabs { css, open_tab, role, wait }
import ../helpers {
  continue_season, known_day, open_game, open_season, purse, stored_season, use_fewest_frames,
  wait_for_nightfall,
}
import ../rules/players { season_of }
import ../rules/season { Season }

with test_tabs

test "if a season's start can't be saved, the page says so and plays on" {
  set_time_limit(240s)
  tab = open_tab(known_day)
  tab.click("Mute")
  tab.store(:local, "season", json.encode(Season(6, true)))
  use_fewest_frames(tab)
  tab.set_storage_full(true)
  tab.click("Start a new season")
  tab.click("Replace it")
  wait(1.6s)
  expect tab.has_text(role(:alert), "couldn't be saved") and tab.is_visible("Dusk in 2:44")

  // The old save is still there, and isn't taken for another tab's.
  tab.set_storage_full(false)
  wait_for_nightfall(tab)
  expect tab.count(role(:alert)) == 0 and tab.is_visible("Start day 2")
  expect stored_season(tab).days.map(day => day.caught) == [[4, 11, 9, 6, 6]]
}

test "a purchase that can't be saved still counts, and is saved when there's room" {
  set_time_limit(120s)
  tab = open_season(season_of([35]))
  tab.set_storage_full(true)
  tab.click("Rich sap: buy for 15")
  tab.click("Deep well: buy for 20")
  expect tab.has_text(css("dialog [role=alert]"), "couldn't be saved")
  expect purse(tab) == "0"

  tab.set_storage_full(false)
  tab.click("Start day 2")
  expect tab.count(role(:alert)) == 0
  continue_season(tab)
  expect tab.texts(css(".gauge strong")) == ["30 drops"] and tab.count(css(".rich-sap")) == 1
}

test "giving back that can't be saved still counts, and is saved when there's room" {
  set_time_limit(120s)
  tab = open_season(season_of([35]))
  tab.click("Deep well: buy for 20")
  tab.set_storage_full(true)
  tab.click("Deep well: give back for 20")
  expect tab.has_text(css("dialog [role=alert]"), "couldn't be saved")
  expect purse(tab) == "35"

  tab.set_storage_full(false)
  tab.click("Start day 2")
  expect tab.count(role(:alert)) == 0 and stored_season(tab).purse() == 35
}

test "a best day that can't be saved lasts until a reload, and its warning only for that night" {
  set_time_limit(240s)
  tab = open_game()
  use_fewest_frames(tab)
  tab.set_storage_full(true)
  wait_for_nightfall(tab)
  expect tab.texts(role(:alert)) == ["Your best couldn't be saved."]
  tab.click("Back to the opening page")
  expect tab.count(role(:alert)) == 0
  expect tab.texts(css(".best")) == ["Your best day brought 4 droppings."]
  tab.reload()
  expect tab.count(css(".best")) == 0
}

test "a last day that can't be saved is offered again after a reload, with no best season" {
  set_time_limit(240s)
  tab = open_season(season_of([26, 31, 33]))
  tab.click("Start day 4")
  tab.set_storage_full(true)
  wait_for_nightfall(tab)
  expect tab.texts(css(".best")) == ["That's a new best season!"]
  expect tab.texts(role(:alert)) == ["This season and your best couldn't be saved."]
  tab.reload()
  expect tab.is_visible("Dawn on day 4 of 4, with 90 caught.") and tab.count(css(".best")) == 0
}
