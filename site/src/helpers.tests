import json
import test_tabs { BoundingBox, BrowserTab, css, open_blank_tab, wait }
import ./rules/cast { Name }
import ./rules/places { Site }
import ./rules/replay
import ./rules/season { Season }

// On this day, Pip eats at 1.95 s and sits on the first pitcher at 3.4 s. Its meal drops at 8.95 s.
pub const known_day = "/?seed=5"

// The game is muted, since sound would move the test to Chromium, which is slower.
pub fn open_game(has_touch_screen: Bool = false) -> BrowserTab {
  tab = open_blank_tab()
  if has_touch_screen { tab.add_touch_screen() }
  tab.visit(known_day)
  tab.click("Mute")
  tab.click("Open for the day")
  tab
}

// Opens the page on another seed than the season's, and continues the season from its save.
pub fn open_season(saved: Season, has_touch_screen: Bool = false) -> BrowserTab {
  tab = open_blank_tab()
  if has_touch_screen { tab.add_touch_screen() }
  tab.visit("/?seed=77")
  tab.store(:local, "settings", `{"is_muted":true}`)
  tab.store(:local, "season", json.encode(saved))
  continue_season(tab)
  tab
}

pub fn continue_season(tab: BrowserTab) {
  tab.reload()
  use_fewest_frames(tab)
  tab.click("Continue the season")
}

// A wait has to run every frame, so fewer of them make a test quicker. The clock counts no more
// than a quarter of a second for each, so four a second are the fewest at which it keeps time.
pub fn use_fewest_frames(tab: BrowserTab) { tab.set_frame_rate(4) }

pub fn wait_for_nightfall(tab: BrowserTab) {
  for _ in 0..60 {
    if tab.count(css(".phase-playing")) == 1 { wait(5s) }
  }

  expect tab.count(css(".phase-playing")) == 0
}

// Returns every bar and question mark in the field notes.
pub fn memories_shown(tab: BrowserTab) -> List<Text> {
  Name.all.flat_map(name => {
    Site.all.map(site => tab.name_of(css("#notes-{name.name} .plant-{site.name}")))
  })
}

pub fn purse(tab: BrowserTab) -> Text { tab.texts(css("#purse strong")).join(" ") }

// Returns its label and its number. That's the best after a single day, or else the season's catch.
pub fn last_figure(tab: BrowserTab) -> List<Text> { tab.texts(css(".stats > :last-child > *")) }

// Stet's storage has its own notice of a failed save, which would cover the game's buttons. It's
// known by its Dismiss button, which the page's own warning doesn't have.
pub fn shows_storage_notice(tab: BrowserTab) -> Bool {
  tab.is_visible("Dismiss") or tab.screen().contains("Dismiss")
}

pub fn stored_season(tab: BrowserTab) -> Season {
  replay.read(tab.stored(:local, "season") else "") else panic("a good season is saved")
}

pub fn is_oozing(tab: BrowserTab) -> Bool { tab.count(css(".ooze[aria-pressed=true]")) > 0 }

// Looks four times a second, and holds the number key of each pitcher whose button is gold.
pub fn play_by_the_dials(tab: BrowserTab, is_done: fn() -> Bool) {
  use_fewest_frames(tab)
  var held = List<Text>()
  for _ in 0..4 * 240 {
    if is_done() { break }
    gold = tab.texts(css(".ooze.ready kbd"))
    for key in held.filter(key => not gold.has(key)) { tab.key_up(key) }
    for key in gold.filter(key => not held.has(key)) { tab.key_down(key) }
    held = gold
    wait(250ms)
  }

  expect is_done()
  for key in held { tab.key_up(key) }
}

pub fn window_of(width: Int, height: Int) -> BoundingBox {
  BoundingBox { x: 0.0, y: 0.0, width: F64(width), height: F64(height) }
}

pub fn is_between_sides(inner: BoundingBox, outer: BoundingBox) -> Bool {
  outer.x <= inner.x <= outer.x + outer.width - inner.width
}

pub fn is_inside(inner: BoundingBox, outer: BoundingBox) -> Bool {
  is_between_sides(inner, outer) and outer.y <= inner.y <= outer.y + outer.height - inner.height
}

pub fn are_all_inside(tab: BrowserTab, selector: Str, outer: BoundingBox) -> Bool {
  tab.bounding_boxes(css(selector)).all(box => is_inside(box, outer))
}

// Scrolls the report until the target is this far from its top (0.0) to its footer (1.0).
pub fn scroll_report(tab: BrowserTab, target: Str, part: F64) {
  (box, top) = (tab.bounding_box(target), tab.bounding_box(css(".report")).y)
  room = tab.bounding_box(css(".report > footer")).y - top - box.height
  tab.scroll_by(css(".report"), 0.0, box.y - top - room * part)
  wait(1s)
}

// This aims at the report, since a step would scroll the target itself further into view.
pub fn tap_in_report(tab: BrowserTab, target: Str) {
  (box, report) = (tab.bounding_box(target), tab.bounding_box(css(".report")))
  tab.finger_down(css(".report"), box.x - report.x + 20.0, box.y - report.y + box.height / 2.0)
  tab.finger_up()
}

// Tries the open report on phones, upright and on their sides, and on a laptop.
pub fn expect_main_button_in_view(tab: BrowserTab) {
  for (width, height) in [(320, 280), (320, 568), (390, 700), (640, 360), (844, 390), (1280, 640)] {
    tab.resize(width, height)
    (report, button) = (tab.bounding_box(css(".report")), tab.bounding_box(css(".report .primary")))
    expect is_inside(report, window_of(width, height)) and is_inside(button, report)
    expect not tab.overflows_horizontally(css(".report"))
  }
}
