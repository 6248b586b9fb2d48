import test_tabs { css }
import ../helpers {
  expect_main_button_in_view, open_season, shows_storage_notice, wait_for_nightfall,
}
import ../rules/players { play_well }

with test_tabs

fn third_night(seed: Int, has_hints: Bool) -> Season {
  var played = Season(seed, has_hints)
  play_well(edit played, 3, [:rich_sap, :soft_rim])
  played
}

test "the last report gives every plant's catches, and leaves nothing to buy or continue" {
  set_time_limit(300s)
  tab = open_season(third_night(21, true))
  tab.store(:local, "records", `{"best":3}`)
  expect tab.stored(:local, "season_records") is none
  tab.click("Start day 4")
  wait_for_nightfall(tab)
  expect tab.texts(css("#verdict, .best")) == ["You set seed!", "That's a new best season!"]
  expect tab.texts(css(".tallies tr")) == [
    "Plant Day 1 Day 2 Day 3 Day 4 In all",
    "You 32 43 39 6 120",
    "Lowii 9 6 10 4 29",
    "Rajah 3 4 4 9 20",
    "Ephi 4 2 2 3 11",
    "Macro 3 4 0 3 10",
  ]
  expect tab.count(css(".growths, .rival-news")) == 0 and tab.count(css(".spurt")) == 3
  expect tab.is_visible("Day 4: A lean day")
  expect not tab.screen().contains("Give back") and tab.count(css(".seed-news")) == 0
  expect_main_button_in_view(tab)
  tab.resize(320, 568)
  expect not tab.overflows_horizontally(css(".tallies, .tallies :has(> table)"))

  tab.reload()
  expect tab.is_visible("Start a season") and not tab.is_visible("Continue the season")
  expect tab.texts(css(".best"))
    == ["Your best day brought 3 droppings.", "Your best season brought 120 droppings."]
}

test "one short doesn't set seed, and a naturalist's best season is kept apart" {
  set_time_limit(300s)
  tab = open_season(third_night(23, false))
  records = `{"best":50,"best_as_naturalist":130}`
  tab.store(:local, "season_records", records)
  tab.click("Start day 4")
  wait_for_nightfall(tab)
  expect tab.count(css("[role=alert]")) == 0
  expect tab.texts(css("#verdict, .best"))
    == ["No seed this season", "Your best season brought 130."]
  expect tab.has_text(css("dialog"), "You caught 119 in all")
  expect tab.stored(:local, "season_records") == records and tab.stored(:local, "records") is none

  // There's nothing unfinished to ask about.
  tab.click("New season")
  expect tab.texts(css(".top-bar .season")) == ["Season: 0 of 120", "Day 1 of 4"]
  expect tab.count(css(".spurt, .rich-sap")) == 0
}

test "a season that can't be saved is played to its end, with one warning" {
  set_time_limit(300s)
  tab = open_season(third_night(21, true))
  tab.set_storage_full(true)
  tab.click("Start day 4")
  wait_for_nightfall(tab)
  expect tab.is_visible("You set seed!") and tab.count(css(".trouble")) == 1
  expect not shows_storage_notice(tab)
}
