// One plant's nectar. It's brewed into a reserve, oozed onto the lids, and licked up from there.
import ./places { Pitcher, most_pitchers }
import ./ticks

// A shrew takes this much at each tick, so a drop keeps it busy for one second.
pub const lick = 10
pub const drop = lick * ticks.per_second

// A lid fills a little faster than it's licked, so holding on for too long leaves a puddle.
pub const ooze_rate = 14

pub type Amount = Int where 0 <= it <= 100 * drop

pub type Nectar {
  pub readonly capacity: Amount,
  pub readonly lid_capacity: Amount,
  pub readonly reserve: Amount,
  pub readonly lids: List<Amount>,
  pub readonly brewed: Int,
  pub readonly licked: Int,
}
  // All that was ever brewed is in the reserve, on a lid or in a shrew.
  claim @brewed == @reserve + @lids.sum() + @licked
  claim @reserve <= @capacity and @lids.size == most_pitchers
  claim every puddle in @lids { puddle <= @lid_capacity }
  // Nectar goes only in whole licks.
  claim @licked % lick == 0
  // Nothing takes back a lick, or makes room for more nectar.
  claim every method {
    @licked >= old @licked and @capacity == old @capacity and @lid_capacity == old @lid_capacity
  }

pub fn Nectar.new(capacity: Amount, lid_capacity: Amount) -> Nectar {
  lids: List<Amount> = [0, 0, 0, 0]
  Nectar { capacity, lid_capacity, reserve: capacity, lids, brewed: capacity, licked: 0 }
}

// This is all that the plant still has to give.
pub spec fn Nectar.left(self) -> Int { @reserve + @lids.sum() }

// This is the only way that a plant gains nectar.
pub fn Nectar.brew(edit self, amount: Amount) {
  claim @reserve == min(old @reserve + amount, @capacity)
  claim @lids == old @lids and @licked == old @licked

  added = min(amount, @capacity - @reserve)
  @reserve += added
  @brewed += added
}

pub fn Nectar.ooze(edit self, pitcher: Pitcher) {
  claim @lids[pitcher] == min(old @lids[pitcher] + min(ooze_rate, old @reserve), @lid_capacity)
  claim every other: Pitcher { other == pitcher or @lids[other] == old @lids[other] }
  claim @brewed == old @brewed and @licked == old @licked

  amount = min(min(ooze_rate, @reserve), @lid_capacity - @lids[pitcher])
  @reserve -= amount
  @lids[pitcher] += amount
}

pub fn Nectar.is_wet(self, pitcher: Pitcher) -> Bool { @lids[pitcher] >= lick }

// Returns false if there isn't a whole lick on that lid.
pub fn Nectar.take_lick(edit self, pitcher: Pitcher) -> Bool {
  claim result == (old @lids[pitcher] >= lick)
  claim if result {
    @lids[pitcher] == old @lids[pitcher] - lick and @licked == old @licked + lick
  } else {
    identical(self, old self)
  }

  claim every other: Pitcher { other == pitcher or @lids[other] == old @lids[other] }
  claim @brewed == old @brewed and @reserve == old @reserve

  if not @is_wet(pitcher) { return false }
  @lids[pitcher] -= lick
  @licked += lick
  true
}

// The player is shown nectar in drops, to one decimal place.
pub fn in_drops(licks: Int) -> Text { (F64(licks * lick) / F64(drop)).to_fixed(1) }

pub fn in_drops_a_second(rate: Amount) -> Text {
  (F64(rate * ticks.per_second) / F64(drop)).to_fixed(1)
}

expect in_drops(0) == "0.0" and in_drops(62) == "3.1"
