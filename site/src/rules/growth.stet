// How the player's plant grows on the droppings that it has caught.
import ./nectar { Amount }
import ./places { Pitcher, most_pitchers }

// The plant flowers, and the player wins, at this many droppings.
pub const flower_price = 24

// Returns how many droppings it takes, in all, to open this pitcher.
pub table price(pitcher: Pitcher) -> Int {
  0    => 0
  1    => 2
  2    => 6
  else => 12
}

pub fn pitcher_count(earned: Size) -> Int {
  claim 1 <= result <= most_pitchers
  claim every pitcher: Pitcher { (pitcher < result) == (earned >= price(pitcher)) }

  if earned >= price(3) { return 4 }
  if earned >= price(2) { return 3 }
  if earned >= price(1) { 2 } else { 1 }
}

// Each pitcher comes with a leaf, so a larger plant brews a little more at each tick.
pub table brew_rate(pitchers: Int) -> Amount {
  1    => 4
  2    => 5
  3    => 6
  else => 8
}

expect [0, 1, 2, 5, 6, 11, 12, 99].map(earned => pitcher_count(earned)) == [1, 1, 2, 2, 3, 3, 4, 4]

// These are bought on the nights of a season.
pub table Growth | label: Str     | cost: Int | effect: Str {
  rich_sap       | "Rich sap"     | 15        | "You brew 0.1 drop a second faster."
  deep_well      | "Deep well"    | 20        | "You hold 30 drops."
  sweet_nectar   | "Sweet nectar" | 25        | "Licks count double in a shrew's memory, up to five drops a visit."
  soft_rim       | "Soft rim"     | 30        | "Your guests put up with 2.0 dry seconds."
}

// This goes up by one with each new pitcher, and once more with the day's flower.
pub fn stage(before_today: Size, today: Size) -> Int {
  pitcher_count(before_today + today) + (if today >= flower_price { 1 } else { 0 })
}
