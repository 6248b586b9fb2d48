// The player's settings, which last from one visit to the next.
import json { Json }
import storage

data Settings { is_naturalist: Bool = false, is_muted: Bool = false }
Settings is Json

// SaveWarning tells of a failed save.
live slot = storage.slot("settings", Settings {}, shows_notice: false)

pub live has_failed = @slot.has_failed

// A naturalist plays without hints, and has only the seconds on each dial to go by.
pub live is_naturalist = @slot.value.is_naturalist

pub fn set_naturalist(is_on: Bool) { @slot.change(it => it.is_naturalist = is_on) }

pub live is_muted = @slot.value.is_muted

pub fn toggle_muted() { @slot.change(it => it.is_muted = not it.is_muted) }
