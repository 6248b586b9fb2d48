// The catches at which the player's plant opens a pitcher, or flowers. Nothing is spent on these.
import ./nectar { Amount }
import ./places { Pitcher, most_pitchers }

// The plant flowers, and the player wins, at this many droppings.
pub const catch_to_flower = 24

// Returns how many droppings it takes, in all, to open this pitcher.
pub table catch_to_open(pitcher: Pitcher) -> Int {
  0    => 0
  1    => 2
  2    => 6
  else => 12
}

pub fn pitcher_count(caught: Size) -> Int {
  claim 1 <= result <= most_pitchers
  claim every pitcher: Pitcher { (pitcher < result) == (caught >= catch_to_open(pitcher)) }

  if caught >= catch_to_open(3) { return 4 }
  if caught >= catch_to_open(2) { return 3 }
  if caught >= catch_to_open(1) { 2 } else { 1 }
}

// Each pitcher comes with a leaf, so a larger plant brews a little more at each tick.
pub table brew_rate(pitchers: Int) -> Amount {
  1    => 4
  2    => 5
  3    => 6
  else => 8
}

expect [0, 1, 2, 5, 6, 11, 12, 99].map(caught => pitcher_count(caught)) == [1, 1, 2, 2, 3, 3, 4, 4]

// This goes up by one with each new pitcher, and once more with the day's flower.
pub fn reached(head_start: Size, today: Size) -> Int {
  pitcher_count(head_start + today) + (if today >= catch_to_flower { 1 } else { 0 })
}
