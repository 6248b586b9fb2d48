// What the player is told about a shrew's gut.
import ./forest { Forest }
import ./shrew { Shrew }
import ./ticks

// A shrew that's due within this many ticks is usually worth the nectar that it takes to keep it.
pub const worth_waiting = 5 * ticks.per_second

pub type Outlook = empty | early | ready

pub fn of(shrew: Shrew, now: Int) -> Outlook {
  // A dial turns gold just five seconds before the meal drops.
  claim (result == :empty) == shrew.gut.is_empty()
  claim (result == :ready)
    == (shrew.gut.due_at() is some(due) and due - now <= 5 * ticks.per_second)

  left = shrew.gut.time_left(now) else return :empty
  if left <= worth_waiting { :ready } else { :early }
}

// Returns how far the meal has got, from 0.0 to 1.0, or 0.0 if there's none.
pub fn progress(shrew: Shrew, now: Int) -> F64 {
  left = shrew.gut.time_left(now) else return 0.0
  F64(shrew.gut.delay - left) / F64(shrew.gut.delay)
}

pub fn seconds_since_meal(shrew: Shrew, now: Int) -> Int? {
  (try shrew.gut.since_meal(now)) / ticks.per_second
}

// Returns the player's pitchers that have a shrew worth keeping.
pub fn ready_pitchers(forest: Forest) -> List<Int> {
  forest.shrews.filter_map(shrew => {
    seat = try shrew.doing.seat()
    if seat.site == :yours and of(shrew, forest.now) == :ready { Int(seat.pitcher) } else { none }
  })
}
