// The one season that's saved. This tab's copy follows the storage's until one of its saves fails,
// and then it keeps to the season that it couldn't save.
import storage
import ../rules/replay
import ../rules/season { Season }

const key = "season"

// SaveWarning tells of a failed save.
live slot = storage.slot<Season?>(key, none, from_text: read_season, shows_notice: false)

fn read_season(text: Str) -> Season?? { some(try replay.read(text)) }

pub live is_damaged = @slot.is_unreadable
pub live has_failed = @slot.has_failed

// A slot keeps its last good value when its text is damaged while the page is open.
pub live in_this_tab = if @is_damaged { none } else { @slot.value }

pub live unfinished_in_this_tab = if_unfinished(@in_this_tab)

pub fn find_unfinished_in_storage() -> Season? {
  if_unfinished(replay.read(try Storage.get(:local, key)))
}

fn if_unfinished(save: Season?) -> Season? {
  if save is some(latest) and not latest.is_finished() { save } else { none }
}

pub fn read_again() { @slot.read_again() }

// Returns the season that a new one would put an end to.
pub fn find_unfinished_in_storage_or_tab() -> Season? {
  read_again()
  find_unfinished_in_storage() else @unfinished_in_this_tab
}

pub fn replace_with(take fresh: Season) { @slot.set(fresh) }

// Saves `next` only in place of the season that it came from, or of none. Returns false if another
// tab has saved something else, so that only one tab's day, purchase or refund ever counts.
pub fn move_on(was: Season, next: Season) -> Bool {
  @slot.change(it => {
    if it is some(latest) and latest != was { return false }
    it = next
    true
  })
}
