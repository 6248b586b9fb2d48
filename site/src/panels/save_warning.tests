import test_tabs { BoundingBox, BrowserTab, css, role, wait }
import ../helpers { open_game, open_season, wait_for_nightfall }
import ../rules/players { season_of }

with test_tabs

fn is_inside(inner: BoundingBox, outer: BoundingBox) -> Bool {
  outer.x <= inner.x <= outer.x + outer.width - inner.width
    and outer.y <= inner.y <= outer.y + outer.height - inner.height
}

// The report's one warning shows whole, and over nothing that shows and can be pressed.
fn expect_warning_in_report(tab: BrowserTab, words: Str) {
  expect tab.has_text(role(:alert), words)
  (warning, report) = (tab.bounding_box(role(:alert)), tab.bounding_box(css(".report")))
  footer = tab.bounding_box(css(".report > footer"))
  is_above_footer = is_inside(warning, BoundingBox { ..report, height: footer.y - report.y })
  expect is_inside(warning, report) and (is_above_footer or is_inside(warning, footer))

  // The footer hides the rest of the report, which scrolls behind it.
  beside = if is_above_footer { ".report :is(button, label)" } else { ".report > footer button" }
  expect not tab.bounding_boxes(css(beside)).any(box => box.overlaps(warning))
}

// Scrolls the report until the target is this far from its top (0.0) to its footer (1.0).
fn scroll_report(tab: BrowserTab, target: Str, part: F64) {
  (box, top) = (tab.bounding_box(target), tab.bounding_box(css(".report")).y)
  room = tab.bounding_box(css(".report > footer")).y - top - box.height
  tab.scroll_by(css(".report"), 0.0, box.y - top - room * part)
  wait(1s)
}

// This aims at the report, since a step would scroll the target itself further into view.
fn tap_in_report(tab: BrowserTab, target: Str) {
  (box, report) = (tab.bounding_box(target), tab.bounding_box(css(".report")))
  tab.finger_down(css(".report"), box.x - report.x + 20.0, box.y - report.y + box.height / 2.0)
  tab.finger_up()
}

test "a purchase that can't be saved is told in view, and a double tap is still one press" {
  set_time_limit(120s)
  tab = open_season(season_of([35]), has_touch_screen: true)
  tab.resize(390, 700)
  tab.set_storage_full(true)
  button = css("#offer-soft_rim")
  scroll_report(tab, button, 0.5)
  before = tab.bounding_box(button)
  for _ in 0..2 {
    tap_in_report(tab, button)
    wait(0.2s)
    expect tab.texts(css("#purse strong, #offer-soft_rim")) == ["5", "Give back for 30"]
    expect_warning_in_report(tab, "This season couldn't be saved.")
    expect tab.bounding_box(button) == before
  }
}

test "the warning comes and goes in view, and moves no button, wherever the report is scrolled" {
  set_time_limit(400s)
  tab = open_season(season_of([35]), has_touch_screen: each(true, false))
  for (width, height) in [
    (320, 280), (320, 568), (640, 360), (641, 700), (844, 390), (1280, 1100),
  ] {
    tab.resize(width, height)
    for (offer, part) in [("rich_sap", 0.0), ("soft_rim", 1.0)] {
      button = css("#offer-{offer}")
      scroll_report(tab, button, part)
      unmoved = css("#offer-{offer}, .report > footer, .report > footer button")
      before = tab.bounding_boxes(unmoved)

      // That's a purchase that fails, and then giving back that fails.
      for is_full in [true, false, false, true, false, false] {
        tab.set_storage_full(is_full)
        tap_in_report(tab, button)
        if is_full {
          expect_warning_in_report(tab, "This season couldn't be saved.")
        } else {
          expect tab.count(role(:alert)) == 0
        }

        expect tab.bounding_boxes(unmoved) == before
        wait(0.6s)
      }
    }
  }
}

test "a best that can't be saved is told in view, and the next day plays as usual" {
  set_time_limit(240s)
  (width, height) = each((390, 700), (1280, 800))
  tab = open_game(has_touch_screen: true)
  tab.resize(width, height)
  tab.set_frame_rate(4)
  tab.set_storage_full(true)
  wait_for_nightfall(tab)
  expect tab.texts(css(".report dd"))[0] == "4 of 81"
  expect not tab.is_visible("Dismiss")
  expect_warning_in_report(tab, "Your best couldn't be saved.")

  tab.tap("Play another day")
  expect tab.is_visible("Dusk in 2:45") and tab.count(role(:alert)) == 0
  tab.click("Mute")
  expect tab.texts(role(:alert)) == ["Your settings couldn't be saved."]
  expect not tab.bounding_boxes(css(".ooze"))
    .any(box => box.overlaps(tab.bounding_box(role(:alert))))
}
