// What's kept in the browser from one visit to the next.
import json { Json }
import storage
import ./rules/replay
import ./rules/season { Season }

data Records { best: Size = 0, best_as_naturalist: Size = 0 }
Records is Json

data Settings { is_naturalist: Bool = false, is_muted: Bool = false }
Settings is Json

// The storage's own notice of a failed save would cover the buttons, so SaveWarning tells of them.
live records = storage.slot("records", Records {}, shows_notice: false)
live season_records = storage.slot("season_records", Records {}, shows_notice: false)
live settings = storage.slot("settings", Settings {}, shows_notice: false)

// A slot whose save has failed stops hearing other tabs. These two never save, so they always hear.
live stored_records = storage.slot("records", Records {})
live stored_season_records = storage.slot("season_records", Records {})

live bests = @records.value.merged(@stored_records.value)
live best_seasons = @season_records.value.merged(@stored_season_records.value)

live latest_season =
  storage.slot<Season?>("season", none, from_text: read_season, shows_notice: false)

pub type Setting = mode | mute

pub var latest_setting: Setting? = none

// A naturalist plays without hints, and has only the seconds on each dial to go by.
pub live is_naturalist = @settings.value.is_naturalist

pub fn set_naturalist(is_on: Bool) {
  @latest_setting = :mode
  @settings.change(it => it.is_naturalist = is_on)
}

pub live is_muted = @settings.value.is_muted

pub fn toggle_muted() {
  @latest_setting = :mute
  @settings.change(it => it.is_muted = not it.is_muted)
}

fn Records.of(self, has_hints: Bool) -> Int {
  if has_hints { @best } else { @best_as_naturalist }
}

fn Records.add(edit self, earned: Size, has_hints: Bool) -> Bool {
  edit record = if has_hints { @best } else { @best_as_naturalist }
  is_best = earned > record
  record = max(record, earned)
  is_best
}

fn Records.merged(self, other: Records) -> Records {
  Records {
    best: max(@best, other.best),
    best_as_naturalist: max(@best_as_naturalist, other.best_as_naturalist),
  }
}

pub fn best(has_hints: Bool) -> Int { @bests.of(has_hints) }

pub fn best_season(has_hints: Bool) -> Int { @best_seasons.of(has_hints) }

// Returns true if this catch is better than any before it in that mode, in any tab.
pub fn record_catch(earned: Size, has_hints: Bool) -> Bool {
  @stored_records.read_again()
  var next = copy @bests
  is_best = next.add(earned, has_hints)
  @records.set(next)
  is_best
}

// Returns true if this season is finished, and better than any before it in its mode.
pub fn record_season(played: Season) -> Bool {
  if not played.is_finished() { return false }
  @stored_season_records.read_again()
  var next = copy @best_seasons
  is_best = next.add(played.caught(:yours), played.has_hints)
  @season_records.set(next)
  is_best
}

fn read_season(text: Str) -> Season?? { some(try replay.read(text)) }

pub live is_season_damaged = @latest_season.is_unreadable
pub live has_season_failed = @latest_season.has_failed
pub live has_best_failed = @records.has_failed and @bests != @stored_records.value

pub live has_best_season_failed =
  @season_records.has_failed and @best_seasons != @stored_season_records.value

pub live have_settings_failed = @settings.has_failed

// A slot keeps its last good value when its text is damaged while the page is open.
pub live readable_season = if @is_season_damaged { none } else { @latest_season.value }

pub live unfinished_season = if @readable_season is some(latest) and not latest.is_finished() {
  some(latest)
} else {
  none
}

pub fn read_season_again() { @latest_season.read_again() }

// This goes to the storage itself, since a slot whose save has failed keeps to its own season.
pub fn find_unfinished_save() -> Season? {
  latest = try replay.read(try Storage.get(:local, "season"))
  if latest.is_finished() { none } else { latest }
}

pub fn replace_season(take fresh: Season) { @latest_season.set(fresh) }

// Saves `next` only in place of the season that it came from, or of none. Returns false if another
// tab has saved something else, so that only one tab's day, purchase or refund ever counts.
pub fn move_season_on(was: Season, next: Season) -> Bool {
  @latest_season.change(it => {
    if it is some(latest) and latest != was { return false }
    it = next
    true
  })
}
