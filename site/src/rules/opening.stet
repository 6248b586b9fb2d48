// Finds a day that starts well. By chance, no shrew might call for the first half minute.
import ./forest { Forest }
import ./outlook
import ./ticks

const deadline = 9 * ticks.per_second

// Returns the first seed, from this one on, that soon brings the player a guest worth keeping.
pub fn first_good_seed(from: Int) -> Int {
  var seed = from
  while not starts_well(seed) { seed += 1 }
  seed
}

fn starts_well(seed: Int) -> Bool {
  var forest = Forest(seed)
  while forest.now < deadline {
    forest.step([])
    if not outlook.ready_pitchers(forest).is_empty() { return true }
  }

  false
}

expect not starts_well(1) and starts_well(5)

test "a good day is never far off" (from: u32) {
  seed = first_good_seed(from)
  expect starts_well(seed) and seed - from < 100
}
