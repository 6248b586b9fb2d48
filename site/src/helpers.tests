import test_tabs { BrowserTab, css, open_tab }

// On this day, Pip eats at 1.95 s and sits on the first pitcher at 3.4 s. Its meal drops at 8.95 s.
pub const known_day = "/?seed=5"

pub fn open_game() -> BrowserTab {
  tab = open_tab(known_day)
  tab.click("Open for the day")
  tab
}

pub fn is_oozing(tab: BrowserTab) -> Bool { tab.count(css(".ooze[aria-pressed=true]")) > 0 }
