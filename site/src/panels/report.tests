import test_tabs { BrowserTab, css, open_tab, wait }
import ../helpers {
  expect_main_button_in_view, is_between_sides, known_day, last_figure, open_game, open_season,
  play_by_the_dials, use_fewest_frames, wait_for_nightfall, window_of,
}
import ../rules/places { Site }
import ../rules/players { catch_in_a_day, play_well, season_of }

with test_tabs

// Returns the same day, worked out without a page.
fn hold_first_pitcher_all_day(tab: BrowserTab) -> Forest {
  var model = Forest(5)
  while not model.is_over() { model.step([0]) }
  use_fewest_frames(tab)
  tab.key_down("1")
  wait(Duration.from_ms(model.now * 50 + 1000))
  tab.key_up("1")
  model
}

fn pen(tab: BrowserTab, selector: Str) -> List<Text> {
  ["stroke", "stroke-width", "stroke-dasharray"].map(name => {
    tab.attribute(css(selector), name) else panic("a line has a {name}")
  })
}

fn under_the_verdict(tab: BrowserTab) -> List<Text> { tab.texts(css("#verdict ~ p")) }

test "the report shows the day that was played" {
  set_time_limit(180s)
  tab = open_game()
  model = hold_first_pitcher_all_day(tab)
  expect Site.all.map(site => model.caught(site)) == [8, 3, 2, 8, 3]
  expect model.shrews.sum(shrew => shrew.gut.meals.size) == 75
  expect model.supply(:yours).licked == 20_560

  expect tab.texts(css("#verdict")) == ["A lean day"]
  expect tab.has_text(css("dialog"), "You were 16 droppings short")
  expect tab.texts(css(".report dd")) == ["8 of 75", "102.8", "44%", "8"]
  expect tab.is_visible("A new best!")
  expect not tab.screen().contains("Give back") and tab.count(css(".seed-news")) == 0
  expect tab.texts(css(".race li")) == ["Macro 8", "You 8", "Lowii 3", "Ephi 3", "Rajah 2"]
  expect tab.texts(css(".sign")) == ["Lowii 3", "Rajah 2", "Macro 8", "Ephi 3"]
  expect tab.texts(css(".report tbody tr:first-child td")) == ["Lada", "9", "24.3", "3"]
  expect tab.count(css(".plant-yours .pitcher")) == 3 and tab.count(css(".flower")) == 0
  expect tab.count(css(".wasted")) == 75 - 24

  // Macro's first two catches are at ticks 817 and 909 of 3640, and its eighth is at 3553.
  line = tab.attribute(css(".catches.plant-macrophylla"), "d") else ""
  expect line.starts_with("M0 200H89V192H99V184") and line.ends_with("H390V134H400")

  // No two lines share a color or a pattern, and each is drawn as its key is.
  lines = Site.all.map(site => pen(tab, ".catches.plant-{site.name}"))
  expect lines == Site.all.map(site => pen(tab, ".plant-{site.name} .key"))
  expect Set.of(lines.map(pen => pen[0])).size == 5
  expect Set.of(lines.map(pen => pen[1] + pen[2])).size == 5

  tab.press("escape")
  expect tab.count(css("dialog")) == 0
  tab.click("See the report")
  tab.click("Play another day")
  expect tab.texts(css(".progress strong")) == ["0"] and tab.count(css(".wasted")) == 0
  tab.reload()
  expect tab.is_visible("Your best day brought 8 droppings.")
}

test "a better day in another tab stays the best" {
  set_time_limit(180s)
  tab = open_game()
  tab.store(:local, "records", `{"best":9}`, is_heard: false)
  _ = hold_first_pitcher_all_day(tab)
  expect last_figure(tab) == ["Your best", "9"]
}

test "a player who does as the page says grows every pitcher, and flowers" {
  set_time_limit(400s)
  tab = open_game()
  play_by_the_dials(tab, () => tab.count(css("#verdict")) == 1)
  expect tab.texts(css("#verdict")) == ["You flowered!"]
  expect under_the_verdict(tab)
    == ["Your seedlings will owe it all to good timing and regular customers."]
  expect tab.count(css(".plant-yours .pitcher")) == 4 and tab.count(css(".flower")) == 1
  expect tab.texts(css(".goal")) == ["In flower"]
}

test "the report's main button is in view without scrolling" {
  set_time_limit(240s)
  tab = open_game()
  use_fewest_frames(tab)
  wait(200s)
  expect_main_button_in_view(tab)
}

test "a night says what it still takes to set seed, whether or not you flowered" {
  set_time_limit(120s)
  expect under_the_verdict(open_season(season_of([4]))) == [
    "You were 20 droppings short of flowering. Save your nectar for the shrews that are nearly ready.",
    "To set seed, it takes 116 more droppings, or 39 a day.",
  ]
  expect under_the_verdict(open_season(season_of([24])))
    == ["To set seed, it takes 96 more droppings, or 32 a day."]
  expect under_the_verdict(open_season(season_of([26, 31])))
    == ["To set seed, it takes 63 more droppings, or 32 a day."]
  expect under_the_verdict(open_season(season_of([26, 31, 33])))
    == ["To set seed, it takes 30 more droppings on the last day."]
}

test "a night says that 120 is enough, and that 119 isn't" {
  set_time_limit(120s)
  (in_all, news) = each(
    (119, "To set seed, it takes 1 more dropping on the last day."),
    (120, "You have enough droppings to set seed."),
    (122, "You have enough droppings to set seed."),
  )
  var played = Season(19, true)
  play_well(edit played, 2, [:soft_rim, :rich_sap])
  catch_in_a_day(edit played, in_all - played.caught(:yours))
  expect under_the_verdict(open_season(played)) == [news]
}

// Every cell of the report's tables shows whole, and nothing can be scrolled sideways.
fn expect_whole_tables(tab: BrowserTab, width: Int) {
  tab.resize(width, 700)
  expect not tab.overflows_horizontally(css("html, .report, .report :has(> table), th button, td"))
  report = tab.bounding_box(css(".report"))
  expect is_between_sides(report, window_of(width, 700))
  for cell in tab.bounding_boxes(css(".report :is(th, th button, td)")) {
    expect is_between_sides(cell, report)
  }
}

test "the guest book shows what each guest paid on a small touch screen" {
  set_time_limit(120s)
  tab = open_season(season_of([35]), has_touch_screen: true)
  for width in [320, 641, 667, 700, 844] {
    expect_whole_tables(tab, width)
    expect tab.texts(css(".report th")) == ["Guest", "Visits", "Nectar", "Paid"]
    expect tab.texts(css(".report tbody tr:first-child td")) == ["Lada", "11", "24.4", "8"]
  }
}

test "every report's tables show whole at any width, however they're sorted" {
  set_time_limit(400s)
  (report, has_touch_screen) =
    each(("day", true), ("night", false), ("last", true), ("last", false))
  tab = match report {
    "day" => open_game(has_touch_screen: has_touch_screen)
    "night" => open_season(season_of([35]), has_touch_screen: has_touch_screen)
    else => open_season(season_of([26, 31, 33]), has_touch_screen: has_touch_screen)
  }

  use_fewest_frames(tab)
  if report == "last" { tab.click("Start day 4") }
  wait_for_nightfall(tab)
  expect tab.count(css(".report table")) == if report == "last" { 2 } else { 1 }

  // These are in even steps, and then just past each change of layout.
  for width in 320..=900 by 20 { expect_whole_tables(tab, width) }
  for width in [381, 641, 667, 981, 1280] { expect_whole_tables(tab, width) }
  for column in 1..=4 {
    tab.click(css(".details th:nth-child({column}) button"))
    for width in [320, 381, 641] { expect_whole_tables(tab, width) }
  }
}

test "a report stops calling its day a new best once another tab has beaten it" {
  set_time_limit(400s)
  first = open_game()
  use_fewest_frames(first)
  wait_for_nightfall(first)
  expect last_figure(first) == ["A new best!", "4"]

  second = open_tab(known_day)
  use_fewest_frames(second)
  second.click("Open for the day")
  wait_for_nightfall(second)
  expect last_figure(second) == ["Your best", "4"] and last_figure(first) == ["A new best!", "4"]

  second.click("Play another day")
  play_by_the_dials(second, () => second.count(css("#verdict")) == 1)
  expect last_figure(second) == ["A new best!", "33"] and last_figure(first) == ["Your best", "33"]
  expect first.texts(css(".report dd"))[0] == "4 of 81"
}

test "a season's nights have no Naturalist switch, but its last report has" {
  set_time_limit(240s)
  tab = open_season(season_of([26, 31, 33]))
  expect tab.count(css(".report")) == 1 and tab.count(css(".mode-switch")) == 0
  tab.click("Look around")
  expect tab.texts(css(".stage-card button")) == ["Start day 4", "See the report"]

  tab.click("Start day 4")
  wait_for_nightfall(tab)
  expect tab.texts(css("#verdict, .report > h3")) == ["No seed this season", "Day 4: A lean day"]
  expect tab.has_text(css(".report hgroup"), "You caught 95 in all")
  expect tab.texts(css(".report dd"))[0] == "5 of 81" and tab.count(css(".mode-switch")) == 1
  tab.click("Look around")
  expect tab.texts(css(".stage-card button")) == ["New season", "See the report"]
}
