import test_tabs { BrowserTab, css, open_tab, role, wait }
import ./helpers {
  continue_season, known_day, last_figure, open_game, open_season, purse, use_fewest_frames,
  wait_for_nightfall,
}
import ./rules/growth { Growth }
import ./rules/players { idle_night, season_of }

test "the first screen shows the best day, unless there is none that can be read" with test_tabs {
  tab = open_tab("/")
  expect tab.count(css(".best")) == 0
  tab.store(:local, "records", `{"best":1}`)
  expect tab.texts(css(".best")) == ["Your best day brought 1 dropping."]
  tab.store(:local, "records", each(`{"best":-4}`, "nonsense"))
  tab.reload()
  expect tab.count(css(".best")) == 0 and tab.is_visible("Open for the day")
}

test "a naturalist gets the seconds and no hints, and has a record apart" with test_tabs {
  set_time_limit(180s)
  tab = open_tab(known_day)
  tab.store(:local, "records", `{"best":30}`)
  tab.click("Mute")
  tab.click(css(".mode-switch input"))
  tab.reload()
  expect tab.is_checked(css(".mode-switch input")) and tab.count(css(".best")) == 0
  tab.click("Open for the day")
  wait(4.1s)
  expect tab.texts(css("#pitcher-0 text, #pitcher-0 small")) == ["2s", "Takes 7s"]
  expect tab.count(css(".dial-ring, .dial-ready, .dial-empty, .ooze.ready, .coach p")) == 0

  // Switching back partway through, even from another tab, doesn't change this day.
  tab.store(:local, "settings", `{"is_naturalist":false,"is_muted":true}`)
  tab.key_down("1")
  use_fewest_frames(tab)
  wait(220s)
  expect tab.is_visible("A new best!")
  caught = tab.texts(css(".progress strong"))[0]
  expect tab.stored(:local, "records") == "\{\"best\":30,\"best_as_naturalist\":{caught}}"
}

test "muting lasts through a reload" with test_tabs {
  tab = open_tab("/")
  expect tab.attribute("Mute", "aria-pressed") == "false"
  tab.click("Mute")
  tab.reload()
  expect tab.attribute("Mute", "aria-pressed") == "true"
}

test "a damaged or impossible season isn't continued, and the bests are kept" with test_tabs {
  set_time_limit(120s)
  good = json.encode(idle_night())
  unpaid = good.replace(`"purchases":[]`, `"purchases":[{"growth":"soft_rim","night":1}]`)
  forged = good.replace(`"caught":[4,`, `"caught":[40,`)

  tab = open_tab(known_day)
  tab.store(:local, "settings", `{"is_muted":true}`)
  tab.store(:local, "records", `{"best":30}`)
  tab.store(:local, "season_records", `{"best":121}`)
  tab.store(:local, "season", good)
  expect tab.is_visible("Continue the season") and tab.count(role(:alert)) == 0

  tab.store(:local, "season", each(good.first_bytes(good.size / 2), unpaid, forged, "null", ""))
  if each(true, false) { tab.reload() }
  expect tab.has_text(role(:alert), "Your saved season is damaged")
  expect not tab.is_visible("Continue the season")
  tab.click("Start a season")
  expect tab.is_visible("Day 1 of 4")

  tab.reload()
  expect tab.is_visible("Continue the season") and tab.count(role(:alert)) == 0
  expect tab.texts(css(".best"))
    == ["Your best day brought 30 droppings.", "Your best season brought 121 droppings."]
}

test "if a season's start can't be saved, the page says so and plays on" with test_tabs {
  set_time_limit(240s)
  tab = open_tab(known_day)
  tab.click("Mute")
  tab.store(:local, "season", json.encode(Season(6, true)))
  use_fewest_frames(tab)
  tab.set_storage_full(true)
  tab.click("Start a new season")
  tab.click("Replace it")
  wait(1.6s)
  expect tab.has_text(role(:alert), "couldn't be saved") and tab.is_visible("Dusk in 2:44")

  // The old save is still there, and isn't taken for another tab's.
  tab.set_storage_full(false)
  wait_for_nightfall(tab)
  expect tab.count(role(:alert)) == 0 and tab.is_visible("Start day 2")
  expect stored_season(tab).days.map(day => day.caught) == [[4, 11, 9, 6, 6]]
}

test "a purchase that can't be saved still counts, and is saved when there's room" with test_tabs {
  set_time_limit(120s)
  tab = open_season(season_of([35]))
  tab.set_storage_full(true)
  tab.click("Rich sap: buy for 15")
  tab.click("Deep well: buy for 20")
  expect tab.has_text(css("dialog [role=alert]"), "couldn't be saved")
  expect purse(tab) == "0"

  tab.set_storage_full(false)
  tab.click("Start day 2")
  expect tab.count(role(:alert)) == 0
  continue_season(tab)
  expect tab.texts(css(".gauge strong")) == ["30 drops"] and tab.count(css(".rich-sap")) == 1
}

test "giving back that can't be saved still counts, and is saved when there's room" with test_tabs {
  set_time_limit(120s)
  tab = open_season(season_of([35]))
  tab.click("Deep well: buy for 20")
  tab.set_storage_full(true)
  tab.click("Deep well: give back for 20")
  expect tab.has_text(css("dialog [role=alert]"), "couldn't be saved")
  expect purse(tab) == "35"

  tab.set_storage_full(false)
  tab.click("Start day 2")
  expect tab.count(role(:alert)) == 0 and stored_season(tab).purse() == 35
}

fn stored_season(tab: BrowserTab) -> Season {
  replay.read(tab.stored(:local, "season") else "") else panic("a good season is saved")
}

fn was_overtaken(tab: BrowserTab) -> Bool {
  tab.count(css(".welcome [role=alert]"), showing: "Another tab") == 1
}

test "a second tab gives way when the first buys, and continues with what was bought"
    with test_tabs {
  set_time_limit(120s)
  first = open_season(season_of([35]))
  second = open_tab("/")
  second.click("Continue the season")
  expect not was_overtaken(first) and not was_overtaken(second)
  first.click("Soft rim: buy for 30")
  expect was_overtaken(second) and not was_overtaken(first)
  second.click("Continue the season")
  expect purse(second) == "5" and second.is_visible("Soft rim: give back for 30")
  second.click("Start day 2")
  expect was_overtaken(first) and second.is_visible("Day 2 of 4")
}

test "a tab that hasn't heard of another's purchase can neither spend it again nor undo it"
    with test_tabs {
  set_time_limit(120s)
  var elsewhere = season_of([35])
  tab = open_season(elsewhere)
  elsewhere.buy(:soft_rim)
  tab.store(:local, "season", json.encode(elsewhere), is_heard: false)
  tab.click(each("Sweet nectar: buy for 25", "Start day 2"))
  expect was_overtaken(tab) and stored_season(tab) == elsewhere
}

test "a second tab gives way when the first gives back" with test_tabs {
  set_time_limit(120s)
  var played = season_of([35])
  played.buy(:soft_rim)
  first = open_season(played)
  second = open_tab("/")
  second.click("Continue the season")
  first.click("Soft rim: give back for 30")
  expect was_overtaken(second) and not was_overtaken(first)
  second.click("Continue the season")
  expect purse(second) == "35"
}

test "a growth that's given back in two tabs is refunded once" with test_tabs {
  set_time_limit(120s)
  var elsewhere = season_of([35])
  elsewhere.buy(:soft_rim)
  tab = open_season(elsewhere)
  elsewhere.give_back(:soft_rim)
  elsewhere.buy(:deep_well)
  tab.store(:local, "season", json.encode(elsewhere), is_heard: false)
  tab.click(each("Soft rim: give back for 30", "Start day 2"))
  expect was_overtaken(tab) and stored_season(tab) == elsewhere
  tab.click("Continue the season")
  expect purse(tab) == "15" and tab.is_disabled("Soft rim: buy for 30")
}

test "a tab that's left on the night can't give back once another has begun the day"
    with test_tabs {
  set_time_limit(120s)
  var elsewhere = season_of([35])
  elsewhere.buy(:soft_rim)
  tab = open_season(elsewhere)
  elsewhere.begin_day()
  tab.store(:local, "season", json.encode(elsewhere), is_heard: false)
  tab.click("Soft rim: give back for 30")
  expect was_overtaken(tab) and stored_season(tab) == elsewhere
}

test "a day that another tab has finished, unheard, isn't counted again" with test_tabs {
  set_time_limit(240s)
  var elsewhere = season_of([26, 31, 33])
  elsewhere.begin_day()
  tab = open_season(elsewhere)
  players.catch_in_a_day(edit elsewhere, 30)
  tab.store(:local, "season", json.encode(elsewhere), is_heard: false)
  wait_for_nightfall(tab)
  expect was_overtaken(tab) and stored_season(tab) == elsewhere
  expect tab.stored(:local, "season_records") is none and tab.is_visible("Start a season")
}

test "two tabs that play the same day at once count it once" with test_tabs {
  set_time_limit(300s)
  first = open_season(Season(5, true))
  second = open_tab("/")
  use_fewest_frames(second)
  second.click("Continue the season")
  expect first.count(css(".phase-playing")) == 1 and second.count(css(".phase-playing")) == 1
  wait_for_nightfall(first)
  wait_for_nightfall(second)
  expect stored_season(first).days.map(day => day.caught) == [[4, 11, 9, 6, 6]]
  expect was_overtaken(first) != was_overtaken(second)
}

test "a tab whose save has failed doesn't write over another tab's season" with test_tabs {
  set_time_limit(120s)
  var elsewhere = season_of([35])
  tab = open_season(elsewhere)
  tab.set_storage_full(true)
  tab.click("Rich sap: buy for 15")
  tab.set_storage_full(false)
  elsewhere.buy(:soft_rim)
  tab.store(:local, "season", json.encode(elsewhere), is_heard: each(true, false))
  tab.click("Deep well: buy for 20")
  expect stored_season(tab) == elsewhere and tab.has_text(role(:alert), "couldn't be saved")
}

test "a tab whose save has failed asks before a new season replaces another tab's" with test_tabs {
  set_time_limit(240s)
  first = open_season(season_of([26, 31, 33]))
  first.set_storage_full(true)
  first.click("Rich sap: buy for 15")
  first.set_storage_full(false)
  second = open_tab("/")
  use_fewest_frames(second)
  second.click("Continue the season")
  second.click("Soft rim: buy for 30")
  first.click("Start day 4")
  wait_for_nightfall(first)

  first.click("New season")
  expect first.is_visible("The night after day 3 of 4, with 90 caught.")
  first.click("Keep it")
  kept = stored_season(first)
  expect kept.is_night and kept.day_number() == 3 and kept.caught(:yours) == 90
  expect Growth.all.filter(growth => kept.owns(growth)) == [:soft_rim] and kept.purse() == 60
  expect second.is_visible("Start day 4") and purse(second) == "60"

  first.click("New season")
  first.click("Replace it")
  expect stored_season(first) == Season(77, true) and was_overtaken(second)
  expect first.is_visible("Day 1 of 4") and first.count(role(:alert)) == 0
}

test "whatever a tab has played unsaved, it asks about the season that's in the save"
    with test_tabs {
  set_time_limit(300s)
  own = season_of([26, 31, 33])
  tab = open_season(own)
  tab.set_storage_full(true)
  button = each("New season", "Start a season", "Start a new season")
  if button == "Start a new season" {
    tab.click("Rich sap: buy for 15")
  } else {
    tab.click("Start day 4")
    wait_for_nightfall(tab)
  }

  if button != "New season" { tab.click("Back to the opening page") }
  tab.set_storage_full(false)
  for (in_save, standing) in [
    (own, "The night after day 3 of 4, with 90 caught."),
    (season_of([35]), "The night after day 1 of 4, with 35 caught."),
    (Season(6, false), "Dawn on day 1 of 4, with 0 caught, in naturalist mode."),
  ] {
    for is_heard in [false, true] {
      tab.store(:local, "season", json.encode(in_save), is_heard: is_heard)
      tab.click(button)
      expect tab.has_text(css("dialog.confirm"), standing)
      tab.click("Keep it")
      expect stored_season(tab) == in_save
    }
  }
}

test "a yes doesn't count for a season that was saved while the question was open" with test_tabs {
  set_time_limit(120s)
  tab = open_season(Season(5, true))
  tab.reload()
  tab.click("Start a new season")
  elsewhere = season_of([35])
  tab.store(:local, "season", json.encode(elsewhere), is_heard: each(true, false))
  tab.click("Replace it")
  expect stored_season(tab) == elsewhere
  expect tab.has_text(css("dialog.confirm"), "The night after day 1 of 4, with 35 caught.")
  tab.click("Replace it")
  expect stored_season(tab) == Season(77, true)
}

test "a new season that couldn't be saved never replaces one that's saved later" with test_tabs {
  set_time_limit(240s)
  tab = open_tab(known_day)
  tab.click("Mute")
  use_fewest_frames(tab)
  tab.set_storage_full(true)
  tab.click("Start a season")
  tab.set_storage_full(false)
  elsewhere = season_of([35])
  tab.store(:local, "season", json.encode(elsewhere))
  wait_for_nightfall(tab)
  tab.click("Start day 2")
  expect stored_season(tab) == elsewhere and tab.has_text(role(:alert), "couldn't be saved")
}

test "a report calls its catch a new best just while no tab has beaten it, saved or not"
    with test_tabs {
  set_time_limit(400s)
  (is_season, is_full) = (each(true, false), each(true, false))
  tab = if is_season { open_season(season_of([26, 31, 33])) } else { open_game() }
  use_fewest_frames(tab)
  if is_season { tab.click("Start day 4") }
  tab.set_storage_full(is_full)
  wait_for_nightfall(tab)
  tab.set_storage_full(false)

  // Another tab saves a worse catch if this one's is missing, then the same, and then better ones.
  (key, caught) = if is_season { ("season_records", 95) } else { ("records", 4) }
  for elsewhere in (if is_full { caught - 1 } else { caught })..=caught + 2 {
    tab.store(:local, key, "\{\"best\":{elsewhere},\"best_as_naturalist\":200}")
    shown = if is_season { tab.texts(css(".report .best")) } else { last_figure(tab) }
    expect shown == match (is_season, elsewhere > caught) {
      (true, false) => ["That's a new best season!"]
      (true, true) => ["Your best season brought {elsewhere}."]
      (false, false) => ["A new best!", "{caught}"]
      (false, true) => ["Your best", "{elsewhere}"]
    }

    expect (tab.count(css(".new-best")) == 1) == (elsewhere <= caught)
    expect (tab.count(role(:alert), showing: "our best") == 1) == (elsewhere < caught)
  }
}

test "after a best that couldn't be saved, a day is judged by every tab's, and is saved"
    with test_tabs {
  set_time_limit(400s)
  tab = open_game()
  use_fewest_frames(tab)
  tab.set_storage_full(true)
  wait_for_nightfall(tab)
  tab.set_storage_full(false)
  (elsewhere, words) = each((7, "A new best!"), (8, "Your best"))
  tab.store(:local, "records", "\{\"best\":{elsewhere},\"best_as_naturalist\":20}", is_heard: false)

  // Holding the first pitcher all day catches 8.
  tab.click("Play another day")
  tab.key_down("1")
  wait_for_nightfall(tab)
  expect last_figure(tab) == [words, "8"] and tab.count(role(:alert)) == 0
  expect tab.stored(:local, "records") == `{"best":8,"best_as_naturalist":20}`
}
