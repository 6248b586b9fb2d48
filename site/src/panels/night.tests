import test_tabs { BrowserTab, becomes_true, css, wait }
import ../helpers { continue_season, expect_main_button_in_view, open_season }
import ../rules/players { season_of }

with test_tabs

fn purse(tab: BrowserTab) -> Text { tab.texts(css("#purse strong")).join("") }

fn for_sale(tab: BrowserTab) -> List<Text> {
  tab.texts(css(".growths li:has(button:not(:disabled)) strong"))
}

fn idle_night() -> Season {
  var idle = Season(5, true)
  idle.end_day(players.play_day(5, :idle))
  idle
}

test "a night says which rival grew, and offers each growth with its price and effect" {
  set_time_limit(120s)
  tab = open_season(idle_night())
  expect tab.texts(css(".rival-news"))
    == ["Lowii was the day's best rival and has grown. It now brews 0.5 drop a second."]
  expect tab.texts(css(".growths li > *")) == [
    "Rich sap",
    "You brew 0.1 drop a second faster.",
    "Buy for 15",
    "Deep well",
    "You hold 30 drops.",
    "Buy for 20",
    "Sweet nectar",
    "Licks count double in a shrew's memory, up to five drops a visit.",
    "Buy for 25",
    "Soft rim",
    "Your guests put up with 2.0 dry seconds.",
    "Buy for 30",
  ]
  expect purse(tab) == "4" and for_sale(tab).is_empty()
}

test "buying empties the purse, but leaves the season's catch and the pitchers" {
  set_time_limit(120s)
  tab = open_season(season_of([35]))
  expect for_sale(tab).size == 4
  tab.click("Rich sap: buy for 15")
  expect purse(tab) == "20" and for_sale(tab) == ["Deep well"]
  tab.click("Deep well: buy for 20")
  expect purse(tab) == "0" and tab.is_disabled("Rich sap: owned") and for_sale(tab).is_empty()
  expect tab.is_visible("35 of 120") and tab.texts(css(".gauge strong")) != ["30 drops"]

  tab.click("Start day 2")
  expect tab.count(css(".plant-yours .pitcher")) == 4 and tab.is_visible("Season: 35 of 120")
  expect tab.texts(css(".gauge strong")) == ["30 drops"]
  expect tab.attribute(css(".gauge .bar > div"), "style") == "width: 100%;"
}

test "a purchase lasts through a reload, and the rival grows only once" {
  set_time_limit(120s)
  tab = open_season(season_of([26]))
  tab.click("Deep well: buy for 20")
  night = tab.texts(css(".report"))
  continue_season(tab)
  expect tab.texts(css(".report")) == night
  expect purse(tab) == "6" and tab.is_visible("Deep well: owned")
}

test "with Soft rim, a guest's patience runs down over two seconds" {
  set_time_limit(120s)
  tab = open_season(season_of([35]))
  tab.click("Soft rim: buy for 30")
  tab.click("Start day 2")
  tab.set_frame_rate(20)
  patience = css("#pitcher-0 .patience")
  expect becomes_true(30s, () => tab.count(patience) == 1)
  expect becomes_true(2s, () => tab.attribute(patience, "style") == "width: 50%;")
  wait(0.9s)
  expect tab.attribute(patience, "style") == "width: 5%;"
}

test "each growth shows on your plant, and none in a single day" {
  set_time_limit(120s)
  marks = [".rich-sap", ".well", ".sweet-nectar .sparkle", ".soft-rim"]
  offer = each(Growth.all)
  tab = open_season(season_of([35]))
  expect tab.count(css(marks.join(","))) == 0
  tab.click("{offer.label}: buy for {offer.cost}")
  tab.click("Start day 2")
  expect marks.filter(mark => tab.count(css(mark)) > 0) == [marks[Int(offer)]]

  tab.reload()
  tab.click("Open for the day")
  expect tab.count(css(marks.join(",") + ",.spurt")) == 0
}

test "only the rival that grew looks it" {
  set_time_limit(120s)
  tab = open_season(idle_night())
  tab.click("Start day 2")
  expect tab.count(css(".spurt, .arrow")) == 2
  expect tab.count(css(".plant-lowii :is(.spurt, .arrow)")) == 2
}

test "a night's main button is in view without scrolling" {
  set_time_limit(120s)
  expect_main_button_in_view(open_season(idle_night()))
}
