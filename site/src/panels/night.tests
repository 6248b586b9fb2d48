import test_tabs { BrowserTab, becomes_true, css, wait }
import ../helpers {
  continue_season, expect_main_button_in_view, open_season, purse, scroll_report, tap_in_report,
}
import ../rules/players { idle_night, season_of }

with test_tabs

fn for_sale(tab: BrowserTab) -> List<Text> {
  tab.texts(css(".growths li:has(button[aria-label*=buy]:not(:disabled)) strong"))
}

fn owned(tab: BrowserTab) -> List<Text> { tab.texts(css(".growths li:has(.owned-mark) strong")) }

test "a night says which rival grew, and offers each growth with its price and effect" {
  set_time_limit(120s)
  tab = open_season(idle_night())
  expect tab.texts(css(".rival-news"))
    == ["Lowii was the day's best rival and has grown. It now brews 0.5 drop a second."]
  expect tab.texts(css(".growths li > *")) == [
    "Rich sap",
    "You brew 0.1 drop a second faster.",
    "Buy for 15",
    "Deep well",
    "You hold 30 drops.",
    "Buy for 20",
    "Sweet nectar",
    "Licks count double in a shrew's memory, up to five drops a visit.",
    "Buy for 25",
    "Soft rim",
    "Your guests put up with 2.0 dry seconds.",
    "Buy for 30",
  ]
  expect purse(tab) == "4" and for_sale(tab).is_empty()
}

test "buying empties the purse, but leaves the season's catch and the pitchers" {
  set_time_limit(120s)
  tab = open_season(season_of([35]))
  expect for_sale(tab).size == 4
  tab.click("Rich sap: buy for 15")
  expect purse(tab) == "20" and for_sale(tab) == ["Deep well"]
  tab.click("Deep well: buy for 20")
  expect purse(tab) == "0" and owned(tab) == ["Rich sap", "Deep well"] and for_sale(tab).is_empty()
  expect tab.is_visible("35 of 120") and tab.texts(css(".gauge strong")) != ["30 drops"]

  tab.click("Start day 2")
  expect tab.count(css(".plant-yours .pitcher")) == 4 and tab.is_visible("Season: 35 of 120")
  expect tab.texts(css(".gauge strong")) == ["30 drops"]
  expect tab.attribute(css(".gauge .bar > div"), "style") == "width: 100%;"
}

test "a purchase lasts through a reload, and the rival grows only once" {
  set_time_limit(120s)
  tab = open_season(season_of([26]))
  tab.click("Deep well: buy for 20")
  night = tab.texts(css(".report"))
  continue_season(tab)
  expect tab.texts(css(".report")) == night
  expect purse(tab) == "6" and owned(tab) == ["Deep well"]
}

test "giving back refills the purse, clears the picture, and puts the growth on sale again" {
  set_time_limit(120s)
  tab = open_season(season_of([35]))
  news = tab.texts(css(".seed-news, .rival-news"))
  tab.click("Rich sap: buy for 15")
  expect purse(tab) == "20" and tab.is_disabled("Soft rim: buy for 30")
  expect tab.texts(css(".growths button"))
    == ["Give back for 15", "Buy for 20", "Buy for 25", "Buy for 30"]
  expect tab.count(css(".rich-sap")) == 1 and tab.texts(css(".seed-news, .rival-news")) == news

  tab.click("Rich sap: give back for 15")
  expect purse(tab) == "35" and for_sale(tab).size == 4 and owned(tab).is_empty()
  expect tab.count(css(".rich-sap")) == 0 and tab.texts(css(".seed-news, .rival-news")) == news
  tab.click("Soft rim: buy for 30")
  expect purse(tab) == "5" and tab.screen().contains("Give back")

  tab.click("Start day 2")
  tab.click("Pause")
  expect tab.count(css(".rich-sap")) == 0 and tab.count(css(".soft-rim")) > 0
  expect tab.is_visible("Carry on") and not tab.screen().contains("Give back")
}

test "giving one growth back leaves the other, the season's catch and the pitchers" {
  set_time_limit(120s)
  tab = open_season(season_of([35]))
  tab.click("Rich sap: buy for 15")
  tab.click("Deep well: buy for 20")
  tab.click("Deep well: give back for 20")
  expect purse(tab) == "20" and owned(tab) == ["Rich sap"] and tab.is_visible("35 of 120")
  tab.click("Start day 2")
  expect tab.count(css(".plant-yours .pitcher")) == 4
  expect tab.texts(css(".gauge strong")) == ["15 drops"]
}

test "a growth that's given back can be bought again" {
  set_time_limit(120s)
  tab = open_season(season_of([26]))
  for (deed, left) in [("buy", "6"), ("give back", "26"), ("buy", "6")] {
    tab.click("Deep well: {deed} for 20")
    expect purse(tab) == left
  }

  tab.click("Start day 2")
  expect tab.texts(css(".gauge strong")) == ["30 drops"]
}

test "giving back lasts through a reload, and the rival grows only once" {
  set_time_limit(120s)
  tab = open_season(season_of([26]))
  night = tab.texts(css(".report"))
  tab.click("Deep well: buy for 20")
  tab.click("Deep well: give back for 20")
  continue_season(tab)
  expect tab.texts(css(".report")) == night and tab.count(css(".spurt")) == 1
  expect purse(tab) == "26" and owned(tab).is_empty()
}

test "an earlier night's growth can be given back, and the season still continues" {
  set_time_limit(120s)
  var played = season_of([26])
  played.buy(:deep_well)
  players.catch_in_a_day(edit played, 31)
  tab = open_season(played)
  expect purse(tab) == "37" and tab.count(css(".well")) == 1
  tab.click("Deep well: give back for 20")
  expect purse(tab) == "57" and tab.count(css(".well")) == 0

  night = tab.texts(css(".report"))
  continue_season(tab)
  expect tab.texts(css(".report")) == night and tab.count(css(".well")) == 0
  tab.click("Start day 3")
  continue_season(tab)
  expect tab.texts(css(".gauge strong")) == ["15 drops"] and tab.is_visible("Season: 57 of 120")
}

test "a double click just buys, or just gives back" {
  set_time_limit(120s)
  tab = open_season(season_of([35]))
  tab.double_click("Rich sap: buy for 15")
  expect purse(tab) == "20" and owned(tab) == ["Rich sap"]
  wait(0.6s)
  tab.double_click("Rich sap: give back for 15")
  expect purse(tab) == "35" and for_sale(tab).size == 4
  expect tab.is_focused("Rich sap: buy for 15")
}

test "a double tap just buys, or just gives back, and scrolls nothing" {
  set_time_limit(120s)
  tab = open_season(season_of([35]), has_touch_screen: true)
  tab.resize(390, 700)

  // The button is just above the report's footer, where a thumb that scrolls down first finds it.
  button = css("#offer-soft_rim")
  scroll_report(tab, button, 1.0)
  before = tab.bounding_box(button)
  for left in ["5", "35"] {
    for _ in 0..2 {
      tap_in_report(tab, button)
      wait(0.2s)
      expect purse(tab) == left and tab.bounding_box(button) == before
    }

    wait(0.5s)
  }
}

test "the keyboard stays on a growth's button, and a held key presses it once" {
  set_time_limit(120s)
  key = each("enter", "space")
  tab = open_season(season_of([35]))
  tab.press("tab")
  expect tab.is_focused("Rich sap: buy for 15")
  for (left, next) in [("20", "give back"), ("35", "buy")] {
    tab.key_down(key)
    wait(1s)
    tab.key_repeat(key)
    tab.key_up(key)
    expect purse(tab) == left and tab.is_focused("Rich sap: {next} for 15")
  }
}

test "a button's words fit it on a phone, and it stays where it was pressed" {
  set_time_limit(120s)
  tab = open_season(season_of([35]), has_touch_screen: each(true, false))
  button = css("#offer-soft_rim")
  for width in [320, 360, 381, 640, 641] {
    tab.resize(width, 568)
    tab.hover(button)
    before = tab.bounding_box(button)
    for left in ["5", "35"] {
      tab.click(button)
      expect purse(tab) == left and tab.bounding_box(button) == before
      expect not tab.overflows_horizontally(button)
    }
  }
}

test "with Soft rim, a guest's patience runs down over two seconds" {
  set_time_limit(120s)
  tab = open_season(season_of([35]))
  tab.click("Soft rim: buy for 30")
  tab.click("Start day 2")
  tab.set_frame_rate(20)
  patience = css("#pitcher-0 .patience")
  expect becomes_true(30s, () => tab.count(patience) == 1)
  expect becomes_true(2s, () => tab.attribute(patience, "style") == "width: 50%;")
  wait(0.9s)
  expect tab.attribute(patience, "style") == "width: 5%;"
}

test "each growth shows on your plant, and none in a single day" {
  set_time_limit(120s)
  marks = [".rich-sap", ".well", ".sweet-nectar .sparkle", ".soft-rim"]
  offer = each(Growth.all)
  tab = open_season(season_of([35]))
  expect tab.count(css(marks.join(","))) == 0
  tab.click("{offer.label}: buy for {offer.cost}")
  tab.click("Start day 2")
  expect marks.filter(mark => tab.count(css(mark)) > 0) == [marks[Int(offer)]]

  tab.reload()
  tab.click("Open for the day")
  expect tab.count(css(marks.join(",") + ",.spurt")) == 0
}

test "only the rival that grew looks it" {
  set_time_limit(120s)
  tab = open_season(idle_night())
  tab.click("Start day 2")
  expect tab.count(css(".spurt, .arrow")) == 2
  expect tab.count(css(".plant-lowii :is(.spurt, .arrow)")) == 2
}

test "a night's main button is in view without scrolling" {
  set_time_limit(120s)
  expect_main_button_in_view(open_season(idle_night()))
}
