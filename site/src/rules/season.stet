// A season, which is four days and the nights between them.
import json { Json }
import ./dawn { Dawn, Gains, Memories }
import ./forest { Forest }
import ./growth { Growth }
import ./laws
import ./places { Site }
import ./presses { Press }

pub const length = 4

// The plant sets seed, and the player wins, with this many droppings in all.
pub const catch_to_set_seed = 120

pub type Catches = List<Size> where it.size == Site.all.size

// This is a day as it was at nightfall. `caught` is in the order of the plants.
pub data Day { caught: Catches, memories: Memories, presses: List<Press> }

// The night after day 1 is night 1. A purchase outlasts its growth, since the days that the growth
// worked on have to be played again with it.
pub data Purchase { growth: Growth, night: Int, given_back_on: Int? = none }

fn Purchase.is_kept(self) -> Bool { @given_back_on is none }

fn Purchase.keeps(self, growth: Growth) -> Bool { @growth == growth and @is_kept() }

// This is what it has cost, after any refund.
fn Purchase.outlay(self) -> Int {
  if @is_kept() { @growth.cost } else { 0 }
}

// `days` has those that are over. Unless it's night, the next one has begun.
pub type Season {
  pub readonly seed: Int,
  pub readonly has_hints: Bool,
  pub readonly days: List<Day>,
  pub readonly purchases: List<Purchase>,
  pub readonly is_night: Bool,
}
  claim if @is_night { 1 <= @days.size <= length } else { @days.size < length }
  // Every growth that's owned has been paid for, and none is owned twice.
  claim @purchases.sum(bought => bought.outlay()) <= @days.sum(day => day.caught[0])
  claim every growth in Growth.all { @purchases.count(bought => bought.keeps(growth)) <= 1 }
  // Nothing changes the seed or the mode, or takes back a day.
  claim every method {
    @seed == old @seed
      and @has_hints == old @has_hints
      and @days.size >= old @days.size
      and @days[..old @days.size] == old @days
  }
  // Nothing but giving it back takes a growth away.
  claim every method except [give_back] {
    every bought in old @purchases { @purchases.has(bought) }
  }

pub Season is Json

pub proof fn reads_back(season: Season) {
  claim json.try_decode<Season>(json.encode(season)) == season
}

pub fn Season.new(seed: Int, has_hints: Bool) -> Season {
  Season { seed, has_hints, days: [], purchases: [], is_night: false }
}

// This is the day that's being played, or at night the one that has just ended.
pub fn Season.day_number(self) -> Int {
  if @is_night { @days.size } else { @days.size + 1 }
}

pub fn Season.is_finished(self) -> Bool { @days.size == length }

pub fn Season.caught(self, site: Site) -> Size { @days.sum(day => day.caught[Int(site)]) }

pub fn Season.has_set_seed(self) -> Bool {
  claim result == (@days.size == 4 and @caught(:yours) >= 120)

  @is_finished() and @caught(:yours) >= catch_to_set_seed
}

// Returns how many more droppings it takes to set seed.
pub fn Season.shortfall(self) -> Int {
  claim if @caught(:yours) >= 120 { result == 0 } else { @caught(:yours) + result == 120 }

  max(catch_to_set_seed - @caught(:yours), 0)
}

pub fn Season.days_left(self) -> Int { length - @days.size }

// Returns the least that sets seed if it's caught on each of the days that are left.
pub fn Season.daily_need(self) -> Int {
  require not @is_finished()
  claim result >= 0 and @caught(:yours) + result * (4 - @days.size) >= 120
  claim result == 0 or @caught(:yours) + (result - 1) * (4 - @days.size) < 120

  @shortfall().ceil_div(@days_left())
}

pub fn Season.owns(self, growth: Growth) -> Bool { @purchases.any(bought => bought.keeps(growth)) }

pub fn Season.purse(self) -> Int {
  claim result >= 0
  claim result
    == @caught(:yours) - Growth.all.sum(growth => if @owns(growth) { growth.cost } else { 0 })

  proof outlay_by_growth(@purchases)
  @caught(:yours) - @purchases.sum(bought => bought.outlay())
}

proof fn outlay_by_growth(purchases: [Purchase]) {
  claim purchases.sum(bought => bought.outlay())
    == Growth.all.sum(growth => growth.cost * purchases.count(bought => bought.keeps(growth)))

  if purchases.size > 0 { outlay_by_growth(purchases[..purchases.size - 1]) }
}

// Returns the rival that caught most, and of those that tie, the first.
pub fn Day.best_rival(self) -> Site {
  claim result != :yours
  claim every rival: Site {
    (theirs, best) = (@caught[Int(rival)], @caught[Int(result)])
    rival == :yours or theirs < best or (theirs == best and Int(result) <= Int(rival))
  }

  var best = Site.lowii
  for rival in [Site.rajah, Site.macrophylla, Site.ephippiata] {
    if @caught[Int(rival)] > @caught[Int(best)] { best = rival }
  }

  best
}

pub fn Season.gains(self) -> Gains {
  claim result.caught == @caught(:yours)
  claim every growth: Growth { result.growths.has(growth) == @owns(growth) }

  // One rival grows after each day but the last.
  claim result.spurts.size == min(@days.size, 3)
  claim every i, rival in result.spurts { rival == @days[i].best_rival() }

  Gains {
    caught: @caught(:yours),
    growths: @purchases.filter(bought => bought.is_kept()).map(bought => bought.growth),
    spurts: @days[..min(@days.size, length - 1)].map(day => day.best_rival()),
  }
}

// This is the dawn of the first day that isn't over.
pub fn Season.dawn(self) -> Dawn {
  claim result.seed == @seed and result.days_gone == @days.size
  claim if @days.last() is some(yesterday) {
    identical(result.memories, yesterday.memories) and result.gains == @gains()
  } else {
    result == Dawn { seed: @seed }
  }

  yesterday = @days.last() else return Dawn { seed: @seed }
  Dawn { seed: @seed, days_gone: @days.size, memories: yesterday.memories, gains: @gains() }
}

// A forest counts only if it's this season's own day, played to nightfall, and so only once.
pub fn Season.end_day(edit self, forest: Forest) {
  spec counts = not old @is_night and forest.is_over() and forest.dawn == old @dawn()
  claim if not counts { identical(self, old self) }
  claim if forest.dawn.days_gone != old @days.size { identical(self, old self) }
  claim if counts {
    @is_night and @days.size == old @days.size + 1 and @purchases == old @purchases
  }

  claim if counts {
    every site: Site {
      @days[@days.size - 1].caught[Int(site)] == laws.caught(forest.shrews, site)
    }
  }

  // Every shrew's memories are kept exactly.
  claim if counts {
    every i, shrew in forest.shrews { identical(@days[@days.size - 1].memories[i], shrew.memory) }
  }

  if @is_night or not forest.is_over() or forest.dawn != @dawn() { return }
  caught = Site.all.map(site => forest.caught(site))
  memories = forest.shrews.map(shrew => shrew.memory)
  @days.push(Day { caught, memories, presses: forest.pressed })
  @is_night = true
}

pub fn Season.can_buy(self, growth: Growth) -> Bool {
  @is_night and not @is_finished() and not @owns(growth) and @purse() >= growth.cost
}

pub fn Season.buy(edit self, growth: Growth) {
  spec is_sold =
    old @is_night and old @days.size < 4 and not old @owns(growth) and old @purse() >= growth.cost
  claim if is_sold {
    @owns(growth) and @purse() == old @purse() - growth.cost
  } else {
    identical(self, old self)
  }

  claim every other: Growth { other == growth or @owns(other) == old @owns(other) }

  // Spending never lowers the catch that opens the pitchers, or touches a shrew's memory.
  claim identical(@days, old @days) and @is_night == old @is_night

  if @can_buy(growth) { @purchases.push(Purchase { growth, night: @days.size }) }
}

pub fn Season.give_back(edit self, growth: Growth) {
  spec is_refunded = old @is_night and old @days.size < 4 and old @owns(growth)
  claim if is_refunded { not @owns(growth) } else { identical(self, old self) }
  claim if is_refunded and @purse() returns after {
    after == old @purse() + growth.cost and @can_buy(growth)
  }

  claim every other: Growth { other == growth or @owns(other) == old @owns(other) }

  // The catch that opens the pitchers, the shrews' memories and the rivals that grew all stay.
  claim identical(@days, old @days) and @is_night == old @is_night
  claim if @gains() returns after {
    after.caught == old @gains().caught and after.spurts == old @gains().spurts
  }

  if not @is_night or @is_finished() { return }
  at = @purchases.find_where(bought => bought.keeps(growth)) else return
  tonight = @days.size

  // One that has never worked is forgotten, so that no number of second thoughts swells the save.
  if @purchases[at].night == tonight {
    _ = @purchases.remove(at)
  } else {
    @purchases[at].given_back_on = tonight
  }
}

pub fn Season.begin_day(edit self) {
  claim identical(@days, old @days) and identical(@purchases, old @purchases)
  claim @is_night == @is_finished()

  if not @is_finished() { @is_night = false }
}
