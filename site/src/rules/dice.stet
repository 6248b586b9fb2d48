// The day's luck. Nothing here can see the forest, so a roll depends only on the seed, the day and
// the tick.
import random

// This is far more than there can be tickets, so that they're all about equally likely.
const sides = 1_000_000_000

// `rolls` has the latest throw.
pub type Dice { pub readonly rolls: List<Size> = [], generator: random.Rng }

pub fn Dice.new(seed: Int, days_gone: Size = 0) -> Dice {
  Dice { generator: random.stream(seed, days_gone) }
}

pub fn Dice.thrown(self, count: Size) -> Dice {
  claim result.rolls.size == count

  var generator = copy @generator, rolls = List<Size>()
  for _ in 0..count { rolls.push(generator.below(sides)) }
  Dice { rolls, generator }
}

test "each die is fair, and has nothing to do with its neighbor or its last throw" {
  // A shrew that has tried no plant has 227 tickets at Lowii, and 60 of them are yours.
  var dice = Dice(each(1, 2, 3)).thrown(8), once = 0, with_neighbor = 0, twice_running = 0
  die = each(0, 6)
  for _ in 0..10_000 {
    last = dice.rolls[die]
    dice = dice.thrown(8)
    if dice.rolls[die] % 227 >= 60 { continue }
    once += 1
    if dice.rolls[die + 1] % 227 < 60 { with_neighbor += 1 }
    if last % 227 < 60 { twice_running += 1 }
  }

  // These allow four standard deviations.
  expect (once - 2643).abs() < 176
  expect (with_neighbor - 699).abs() < 102 and (twice_running - 699).abs() < 120
}

test "each day of each seed has luck of its own" {
  var throws = Set<List<Size>>()
  for seed in 0..20 {
    for days_gone in 0..4 { throws.add(Dice(seed, days_gone: days_gone).thrown(8).rolls) }
  }

  expect throws.size == 80
}
