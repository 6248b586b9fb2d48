// What's kept in the browser from one visit to the next.
import json { Json }
import storage
import ./rules/replay
import ./rules/season { Season }

data Records { best: Size = 0, best_as_naturalist: Size = 0 }
Records is Json

data Settings { is_naturalist: Bool = false, is_muted: Bool = false }
Settings is Json

live records = storage.slot("records", Records {})
live settings = storage.slot("settings", Settings {})
live latest_season = storage.slot<Season?>("season", none, from_text: read_season)

// A naturalist plays without hints, and has only the seconds on each dial to go by.
pub live is_naturalist = @settings.value.is_naturalist

pub fn set_naturalist(is_on: Bool) { @settings.change(it => it.is_naturalist = is_on) }

pub live is_muted = @settings.value.is_muted

pub fn toggle_muted() { @settings.change(it => it.is_muted = not it.is_muted) }

pub fn best(has_hints: Bool) -> Int {
  if has_hints { @records.value.best } else { @records.value.best_as_naturalist }
}

// Returns true if this catch is better than any before it in that mode, in any tab.
pub fn record_catch(earned: Size, has_hints: Bool) -> Bool {
  @records.change(it => {
    edit record = if has_hints { it.best } else { it.best_as_naturalist }
    is_best = earned > record
    record = max(record, earned)
    is_best
  })
}

fn read_season(text: Str) -> Season?? { some(try replay.read(text)) }

pub live unfinished_season = if @latest_season.value is some(latest) and not latest.is_finished() {
  some(latest)
} else {
  none
}

pub fn read_season_again() { @latest_season.read_again() }

pub fn set_season(take next: Season) { @latest_season.set(next) }
