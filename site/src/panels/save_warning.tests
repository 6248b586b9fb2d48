import test_tabs { BoundingBox, BrowserTab, css, open_tab, role, wait }
import ../helpers {
  is_inside, known_day, open_game, open_season, purse, scroll_report, shows_storage_notice,
  tap_in_report, use_fewest_frames, wait_for_nightfall, window_of,
}
import ../rules/players { season_of }

with test_tabs

// The report's one warning shows whole, and over nothing that shows and can be pressed.
fn expect_warning_in_report(tab: BrowserTab, words: Str) {
  expect tab.has_text(role(:alert), words)
  (warning, report) = (tab.bounding_box(role(:alert)), tab.bounding_box(css(".report")))
  footer = tab.bounding_box(css(".report > footer"))
  is_above_footer = is_inside(warning, BoundingBox { ..report, height: footer.y - report.y })
  expect is_inside(warning, report) and (is_above_footer or is_inside(warning, footer))

  // The footer hides the rest of the report, which scrolls behind it.
  beside = if is_above_footer { ".report :is(button, label)" } else { ".report > footer button" }
  expect not tab.bounding_boxes(css(beside)).any(box => box.overlaps(warning))
}

test "a purchase that can't be saved is told in view, and a double tap is still one press" {
  set_time_limit(120s)
  tab = open_season(season_of([35]), has_touch_screen: true)
  tab.resize(390, 700)
  tab.set_storage_full(true)
  button = css("#offer-soft_rim")
  scroll_report(tab, button, 0.5)
  before = tab.bounding_box(button)
  for _ in 0..2 {
    tap_in_report(tab, button)
    wait(0.2s)
    expect purse(tab) == "5" and tab.texts(button) == ["Give back for 30"]
    expect_warning_in_report(tab, "This season couldn't be saved.")
    expect tab.bounding_box(button) == before
  }
}

test "the warning comes and goes in view, and moves no button, wherever the report is scrolled" {
  set_time_limit(400s)
  tab = open_season(season_of([35]), has_touch_screen: each(true, false))
  for (width, height) in [
    (320, 280), (320, 568), (640, 360), (641, 700), (844, 390), (1280, 1100),
  ] {
    tab.resize(width, height)
    for (offer, part) in [("rich_sap", 0.0), ("soft_rim", 1.0)] {
      button = css("#offer-{offer}")
      scroll_report(tab, button, part)
      unmoved = css("#offer-{offer}, .report > footer, .report > footer button")
      before = tab.bounding_boxes(unmoved)

      // That's a purchase that fails, and then giving back that fails.
      for is_full in [true, false, false, true, false, false] {
        tab.set_storage_full(is_full)
        tap_in_report(tab, button)
        if is_full {
          expect_warning_in_report(tab, "This season couldn't be saved.")
        } else {
          expect tab.count(role(:alert)) == 0
        }

        expect tab.bounding_boxes(unmoved) == before
        wait(0.6s)
      }
    }
  }
}

test "a best that can't be saved is told in view, and the next day plays as usual" {
  set_time_limit(240s)
  (width, height) = each((390, 700), (1280, 800))
  tab = open_game(has_touch_screen: true)
  tab.resize(width, height)
  use_fewest_frames(tab)
  tab.set_storage_full(true)
  wait_for_nightfall(tab)
  expect tab.texts(css(".report dd"))[0] == "4 of 81"
  expect not shows_storage_notice(tab)
  expect_warning_in_report(tab, "Your best couldn't be saved.")

  tab.tap("Play another day")
  expect tab.is_visible("Dusk in 2:45") and tab.count(role(:alert)) == 0
  tab.click("Mute")
  expect tab.texts(role(:alert)) == ["Your settings couldn't be saved."]
  expect not tab.bounding_boxes(css(".ooze"))
    .any(box => box.overlaps(tab.bounding_box(role(:alert))))
}

// These go from the smallest phones up, and have both sides of each change of layout.
const widths = [320, 381, 480, 640, 641, 980, 981, 1280]
const heights = [280, 360, 520, 521, 800]

// The page's one warning shows whole, and over no button and none of the player's pitchers.
fn expect_warning_on_page(tab: BrowserTab, words: Str, width: Int, height: Int) {
  expect tab.has_text(role(:alert), words) and not shows_storage_notice(tab)
  warning = tab.bounding_box(role(:alert))
  expect is_inside(warning, window_of(width, height))
  controls = css("button, label, .handle, .plant-yours .pitcher")
  expect not tab.bounding_boxes(controls).any(box => box.overlaps(warning))
}

fn expect_warning_in_any_window(tab: BrowserTab, words: Str) {
  for width in widths {
    for height in heights {
      tab.resize(width, height)
      if tab.count(css(".report")) == 1 {
        expect_warning_in_report(tab, words)
      } else {
        tab.hover(css(".top-bar"))
        expect_warning_on_page(tab, words, width, height)

        // Nor does it push a card's buttons out of the picture, or the coach's line over a pitcher.
        stage = tab.bounding_box(css(".stage"))
        for box in tab.bounding_boxes(css(".stage :is(.trouble, button)")) {
          expect box.y + box.height <= stage.y + stage.height
        }

        pitchers = tab.bounding_boxes(css(".plant-yours .urn"))
        for line in tab.bounding_boxes(css(".stage p")) {
          expect not pitchers.any(box => box.overlaps(line))
        }
      }
    }
  }
}

test "a setting that can't be saved is told in view of its control on the opening page" {
  set_time_limit(400s)
  tab = open_tab(known_day)
  tab.set_frame_rate(1)
  tab.set_storage_full(true)
  tab.click("Mute")
  expect_warning_in_any_window(tab, "Your settings couldn't be saved.")
  for width in widths {
    for height in heights {
      tab.resize(width, height)
      for control in ["Mute", css(".mode-switch input")] {
        tab.click(control)
        expect_warning_on_page(tab, "Your settings couldn't be saved.", width, height)
      }
    }
  }

  tab.set_storage_full(false)
  tab.click("Mute")
  expect tab.count(role(:alert)) == 0
}

test "all that can't be saved is told, over no button or pitcher, on any screen in any window" {
  set_time_limit(600s)
  is_season = each(true, false)
  tab = if is_season {
    open_season(season_of([26, 31, 33]), has_touch_screen: true)
  } else {
    open_game(has_touch_screen: true)
  }

  use_fewest_frames(tab)
  tab.set_storage_full(true)
  if is_season {
    tab.click("Start day 4")
    expect_warning_in_any_window(tab, "This season couldn't be saved.")
  }

  tab.click("Pause")
  tab.click("Mute")
  by_day = if is_season { "This season and your settings" } else { "Your settings" }
  expect_warning_in_any_window(tab, "{by_day} couldn't be saved.")
  tab.click("Carry on")
  expect_warning_in_any_window(tab, "{by_day} couldn't be saved.")

  wait_for_nightfall(tab)
  tab.click(css(".mode-switch input"))
  by_night = if is_season { "This season, your best" } else { "Your best" }
  expect_warning_in_any_window(tab, "{by_night} and your settings couldn't be saved.")
  tab.click("Look around")
  expect_warning_in_any_window(tab, "{by_night} and your settings couldn't be saved.")
}

test "a purse that loses a digit doesn't move the button either, on a phone of any width" {
  set_time_limit(300s)
  tab = open_season(season_of([35]), has_touch_screen: true)
  tab.set_storage_full(true)
  button = css("#offer-soft_rim")
  for width in 320..=440 by 5 {
    tab.resize(width, 900)
    scroll_report(tab, button, 1.0)
    before = tab.bounding_box(button)
    for left in ["5", "35"] {
      tap_in_report(tab, button)
      expect purse(tab) == left and tab.bounding_box(button) == before
      wait(0.6s)
    }
  }
}
