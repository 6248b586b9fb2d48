// One saved season, and two tabs that each want to move it on or replace it.
import json
import test_tabs { BrowserTab, css, open_tab, role }
import ../helpers {
  known_day, open_season, purse, stored_season, use_fewest_frames, wait_for_nightfall,
}
import ../rules/growth { Growth }
import ../rules/players { catch_in_a_day, season_of }
import ../rules/season { Season }

with test_tabs

fn was_overtaken(tab: BrowserTab) -> Bool {
  tab.count(css(".welcome [role=alert]"), showing: "Another tab") == 1
}

test "a second tab gives way when the first buys, and continues with what was bought" {
  set_time_limit(120s)
  first = open_season(season_of([35]))
  second = open_tab("/")
  second.click("Continue the season")
  expect not was_overtaken(first) and not was_overtaken(second)
  first.click("Soft rim: buy for 30")
  expect was_overtaken(second) and not was_overtaken(first)
  second.click("Continue the season")
  expect purse(second) == "5" and second.is_visible("Soft rim: give back for 30")
  second.click("Start day 2")
  expect was_overtaken(first) and second.is_visible("Day 2 of 4")
}

test "a tab that hasn't heard of another's purchase can neither spend it again nor undo it" {
  set_time_limit(120s)
  var elsewhere = season_of([35])
  tab = open_season(elsewhere)
  elsewhere.buy(:soft_rim)
  tab.store(:local, "season", json.encode(elsewhere), is_heard: false)
  tab.click(each("Sweet nectar: buy for 25", "Start day 2"))
  expect was_overtaken(tab) and stored_season(tab) == elsewhere
}

test "a second tab gives way when the first gives back" {
  set_time_limit(120s)
  var played = season_of([35])
  played.buy(:soft_rim)
  first = open_season(played)
  second = open_tab("/")
  second.click("Continue the season")
  first.click("Soft rim: give back for 30")
  expect was_overtaken(second) and not was_overtaken(first)
  second.click("Continue the season")
  expect purse(second) == "35"
}

test "a growth that's given back in two tabs is refunded once" {
  set_time_limit(120s)
  var elsewhere = season_of([35])
  elsewhere.buy(:soft_rim)
  tab = open_season(elsewhere)
  elsewhere.give_back(:soft_rim)
  elsewhere.buy(:deep_well)
  tab.store(:local, "season", json.encode(elsewhere), is_heard: false)
  tab.click(each("Soft rim: give back for 30", "Start day 2"))
  expect was_overtaken(tab) and stored_season(tab) == elsewhere
  tab.click("Continue the season")
  expect purse(tab) == "15" and tab.is_disabled("Soft rim: buy for 30")
}

test "a tab that's left on the night can't give back once another has begun the day" {
  set_time_limit(120s)
  var elsewhere = season_of([35])
  elsewhere.buy(:soft_rim)
  tab = open_season(elsewhere)
  elsewhere.begin_day()
  tab.store(:local, "season", json.encode(elsewhere), is_heard: false)
  tab.click("Soft rim: give back for 30")
  expect was_overtaken(tab) and stored_season(tab) == elsewhere
}

test "a day that another tab has finished, unheard, isn't counted again" {
  set_time_limit(240s)
  var elsewhere = season_of([26, 31, 33])
  elsewhere.begin_day()
  tab = open_season(elsewhere)
  catch_in_a_day(edit elsewhere, 30)
  tab.store(:local, "season", json.encode(elsewhere), is_heard: false)
  wait_for_nightfall(tab)
  expect was_overtaken(tab) and stored_season(tab) == elsewhere
  expect tab.stored(:local, "season_records") is none and tab.is_visible("Start a season")
}

test "two tabs that play the same day at once count it once" {
  set_time_limit(300s)
  first = open_season(Season(5, true))
  second = open_tab("/")
  use_fewest_frames(second)
  second.click("Continue the season")
  expect first.count(css(".phase-playing")) == 1 and second.count(css(".phase-playing")) == 1
  wait_for_nightfall(first)
  wait_for_nightfall(second)
  expect stored_season(first).days.map(day => day.caught) == [[4, 11, 9, 6, 6]]
  expect was_overtaken(first) != was_overtaken(second)
}

test "a tab whose save has failed doesn't write over another tab's season" {
  set_time_limit(120s)
  var elsewhere = season_of([35])
  tab = open_season(elsewhere)
  tab.set_storage_full(true)
  tab.click("Rich sap: buy for 15")
  tab.set_storage_full(false)
  elsewhere.buy(:soft_rim)
  tab.store(:local, "season", json.encode(elsewhere), is_heard: each(true, false))
  tab.click("Deep well: buy for 20")
  expect stored_season(tab) == elsewhere and tab.has_text(role(:alert), "couldn't be saved")
}

test "a tab whose save has failed asks before a new season replaces another tab's" {
  set_time_limit(240s)
  first = open_season(season_of([26, 31, 33]))
  first.set_storage_full(true)
  first.click("Rich sap: buy for 15")
  first.set_storage_full(false)
  second = open_tab("/")
  use_fewest_frames(second)
  second.click("Continue the season")
  second.click("Soft rim: buy for 30")
  first.click("Start day 4")
  wait_for_nightfall(first)

  first.click("New season")
  expect first.is_visible("The night after day 3 of 4, with 90 caught.")
  first.click("Keep it")
  kept = stored_season(first)
  expect kept.is_night and kept.day_number() == 3 and kept.caught(:yours) == 90
  expect Growth.all.filter(growth => kept.owns(growth)) == [:soft_rim] and kept.purse() == 60
  expect second.is_visible("Start day 4") and purse(second) == "60"

  first.click("New season")
  first.click("Replace it")
  expect stored_season(first) == Season(77, true) and was_overtaken(second)
  expect first.is_visible("Day 1 of 4") and first.count(role(:alert)) == 0
}

test "whatever a tab has played unsaved, it asks about the season that's in the save" {
  set_time_limit(300s)
  own = season_of([26, 31, 33])
  tab = open_season(own)
  tab.set_storage_full(true)
  button = each("New season", "Start a season", "Start a new season")
  if button == "Start a new season" {
    tab.click("Rich sap: buy for 15")
  } else {
    tab.click("Start day 4")
    wait_for_nightfall(tab)
  }

  if button != "New season" { tab.click("Back to the opening page") }
  tab.set_storage_full(false)
  for (in_save, standing) in [
    (own, "The night after day 3 of 4, with 90 caught."),
    (season_of([35]), "The night after day 1 of 4, with 35 caught."),
    (Season(6, false), "Dawn on day 1 of 4, with 0 caught, in naturalist mode."),
  ] {
    for is_heard in [false, true] {
      tab.store(:local, "season", json.encode(in_save), is_heard: is_heard)
      tab.click(button)
      expect tab.has_text(css("dialog.confirm"), standing)
      tab.click("Keep it")
      expect stored_season(tab) == in_save
    }
  }
}

test "a yes doesn't count for a season that was saved while the question was open" {
  set_time_limit(120s)
  tab = open_season(Season(5, true))
  tab.reload()
  tab.click("Start a new season")
  elsewhere = season_of([35])
  tab.store(:local, "season", json.encode(elsewhere), is_heard: each(true, false))
  tab.click("Replace it")
  expect stored_season(tab) == elsewhere
  expect tab.has_text(css("dialog.confirm"), "The night after day 1 of 4, with 35 caught.")
  tab.click("Replace it")
  expect stored_season(tab) == Season(77, true)
}

test "a new season that couldn't be saved never replaces one that's saved later" {
  set_time_limit(240s)
  tab = open_tab(known_day)
  tab.click("Mute")
  use_fewest_frames(tab)
  tab.set_storage_full(true)
  tab.click("Start a season")
  tab.set_storage_full(false)
  elsewhere = season_of([35])
  tab.store(:local, "season", json.encode(elsewhere))
  wait_for_nightfall(tab)
  tab.click("Start day 2")
  expect stored_season(tab) == elsewhere and tab.has_text(role(:alert), "couldn't be saved")
}

test "a last report stays when another tab starts a season, and asks before replacing that one" {
  set_time_limit(240s)
  first = open_season(season_of([26, 31, 33]))
  first.click("Start day 4")
  wait_for_nightfall(first)
  second = open_tab(known_day)
  second.click("Start a season")
  second.click("Pause")
  expect first.is_visible("No seed this season") and not was_overtaken(first)
  first.click("New season")
  expect first.has_text(css("dialog.confirm"), "Dawn on day 1 of 4, with 0 caught.")
  expect stored_season(first) == Season(5, true)
}
