// How the player's plant grows on the droppings that it has caught.
import ./nectar { Amount }
import ./places { Pitcher, most_pitchers }

// The plant flowers, and the player wins, at this many droppings.
pub const flower_price = 28

// Returns how many droppings it takes, in all, to open this pitcher.
pub table price(pitcher: Pitcher) -> Int {
  0    => 0
  1    => 3
  2    => 8
  else => 16
}

pub fn pitcher_count(earned: Size) -> Int {
  claim 1 <= result <= most_pitchers
  claim every pitcher: Pitcher { (pitcher < result) == (earned >= price(pitcher)) }

  if earned >= price(3) { return 4 }
  if earned >= price(2) { return 3 }
  if earned >= price(1) { 2 } else { 1 }
}

// Each pitcher comes with a leaf, so a larger plant brews a little more at each tick.
pub table brew_rate(pitchers: Int) -> Amount {
  1    => 2
  2    => 3
  3    => 4
  else => 5
}

expect [0, 2, 3, 7, 8, 15, 16, 99].map(earned => pitcher_count(earned)) == [1, 1, 2, 2, 3, 3, 4, 4]
