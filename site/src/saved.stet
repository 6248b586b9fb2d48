// What's kept in the browser from one visit to the next.
import json { Json }
import storage
import ./rules/replay
import ./rules/season { Season }

data Settings { is_naturalist: Bool = false, is_muted: Bool = false }
Settings is Json

// The storage's own notice of a failed save would cover the buttons, so SaveWarning tells of them.
live settings = storage.slot("settings", Settings {}, shows_notice: false)

live latest_season =
  storage.slot<Season?>("season", none, from_text: read_season, shows_notice: false)

pub type Setting = mode | mute

pub var latest_setting: Setting? = none

// A naturalist plays without hints, and has only the seconds on each dial to go by.
pub live is_naturalist = @settings.value.is_naturalist

pub fn set_naturalist(is_on: Bool) {
  @latest_setting = :mode
  @settings.change(it => it.is_naturalist = is_on)
}

pub live is_muted = @settings.value.is_muted

pub fn toggle_muted() {
  @latest_setting = :mute
  @settings.change(it => it.is_muted = not it.is_muted)
}

fn read_season(text: Str) -> Season?? { some(try replay.read(text)) }

pub live is_season_damaged = @latest_season.is_unreadable
pub live has_season_failed = @latest_season.has_failed
pub live have_settings_failed = @settings.has_failed

// A slot keeps its last good value when its text is damaged while the page is open.
pub live readable_season = if @is_season_damaged { none } else { @latest_season.value }

pub live unfinished_season = if @readable_season is some(latest) and not latest.is_finished() {
  some(latest)
} else {
  none
}

pub fn read_season_again() { @latest_season.read_again() }

// This goes to the storage itself, since a slot whose save has failed keeps to its own season.
pub fn find_unfinished_save() -> Season? {
  latest = try replay.read(try Storage.get(:local, "season"))
  if latest.is_finished() { none } else { latest }
}

pub fn replace_season(take fresh: Season) { @latest_season.set(fresh) }

// Saves `next` only in place of the season that it came from, or of none. Returns false if another
// tab has saved something else, so that only one tab's day, purchase or refund ever counts.
pub fn move_season_on(was: Season, next: Season) -> Bool {
  @latest_season.change(it => {
    if it is some(latest) and latest != was { return false }
    it = next
    true
  })
}
