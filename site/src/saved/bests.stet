// The best day and the best season, which are kept alike and last from one visit to the next.
import json { Json }
import storage

data Records { best: Size = 0, best_as_naturalist: Size = 0 }
Records is Json

const day_key = "records"
const season_key = "season_records"

// `keeper` doesn't make these itself, since Stet only catches a change to a key that's a constant.
// The storage's own notice of a failed save would cover the buttons, so SaveWarning tells of them.
live day_slot = storage.slot(day_key, Records {}, shows_notice: false)
live season_slot = storage.slot(season_key, Records {}, shows_notice: false)

pub live day = keeper(@day_slot, day_key)
pub live season = keeper(@season_slot, season_key)

// Keeps the best catch of each mode, whichever tab made it.
pub helper keeper(slot: storage.slot<Records>, key: Str) {
  // A slot whose save has failed stops hearing other tabs, so this one never saves.
  live in_storage = storage.slot(key, Records {})
  live known = slot.value.merged(@in_storage.value)

  // The catch that this tab recorded last was better than any before it.
  var was_beaten = false

  pub live has_failed = slot.has_failed and @known != @in_storage.value

  pub fn best(has_hints: Bool) -> Int { @known.of(has_hints) }

  pub fn record(caught: Size, has_hints: Bool) {
    @in_storage.read_again()
    var next = copy @known
    @was_beaten = next.add(caught, has_hints)
    slot.set(next)
  }

  // This is for the catch that was just recorded, which another tab may beat in its turn.
  pub fn is_new_best(caught: Size, has_hints: Bool) -> Bool {
    @was_beaten and caught == best(has_hints)
  }
}

fn Records.of(self, has_hints: Bool) -> Int {
  if has_hints { @best } else { @best_as_naturalist }
}

// Returns true if this catch is better than any before it in that mode.
fn Records.add(edit self, caught: Size, has_hints: Bool) -> Bool {
  edit record = if has_hints { @best } else { @best_as_naturalist }
  is_best = caught > record
  record = max(record, caught)
  is_best
}

fn Records.merged(self, other: Records) -> Records {
  Records {
    best: max(@best, other.best),
    best_as_naturalist: max(@best_as_naturalist, other.best_as_naturalist),
  }
}
