// A record of what the player held through a day, from which the day can be played again.
import ./places { Pitcher }

// These pitchers are held from this tick until the next press.
pub data Press { at: Int, held: List<Pitcher> }

pub fn record(edit presses: List<Press>, now: Int, held: [Int]) {
  all: List<Pitcher> = [0, 1, 2, 3]
  down = all.filter(pitcher => held.has(pitcher))
  is_same = if presses.last() is some(last) { last.held == down } else { down.is_empty() }
  if not is_same { presses.push(Press { at: now, held: down }) }
}

pub fn held_at(presses: [Press], now: Int) -> List<Int> {
  latest = presses.get(presses.partition_point(press => press.at <= now) - 1) else return []
  latest.held.map(pitcher => Int(pitcher))
}

test "only the changes are kept, and they give back what was held" (ticks: List<List<Pitcher>>) {
  var presses = List<Press>()
  for now, held in ticks { record(edit presses, now, held.map(pitcher => Int(pitcher))) }
  for now, held in ticks {
    for pitcher in 0..4 {
      expect held_at(presses, now).has(pitcher) == held.has(pitcher)
    }
  }

  for i in 1..presses.size { expect presses[i].held != presses[i - 1].held }
}
