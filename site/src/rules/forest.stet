// The whole game, which is five plants and eight shrews, moved on a tick at a time.
import ./cast { Name }
import ./dawn { Dawn }
import ./dice { Dice }
import ./laws
import ./nectar { Nectar }
import ./places { Pitcher, Seat, Site }
import ./plant { is_open, lid_after_flow }
import ./presses { Press }
import ./shrew { Shrew }
import ./ticks
import ./turns

pub type Forest {
  pub readonly dawn: Dawn,
  pub readonly now: Int = 0,
  pub readonly shrews: List<Shrew>,
  pub readonly pressed: List<Press> = [],
  supplies: List<Nectar>,
  dice: Dice,
}
  claim @supplies.size == Site.all.size
  // Each shrew is always there, as itself, and so with its own delay.
  claim @shrews.size == Name.all.size and every i, shrew in @shrews { shrew.name == Name.all[i] }
  // All that a shrew remembers goes back to its own memories at dawn.
  claim every i, shrew in @shrews { identical(shrew.woke_with, @dawn.memories[i]) }
  // No dropping is ever late, or early.
  claim every shrew in @shrews { laws.is_on_time(shrew, @now) }
  // No two shrews ever share a pitcher.
  claim laws.are_seated_apart(@shrews)
  // Every lick that a plant has lost is credited to a shrew's visit there, and no other is.
  claim every site: Site { @supplies[Int(site)].licked == laws.credited(@shrews, site) }
  // A guest whose patience has run out has always left, and only your guests feel your growths.
  claim every shrew in @shrews { laws.is_a_proper_guest(shrew, @dawn.gains) }
  // No shrew ever sits on a bud.
  claim every shrew in @shrews {
    if shrew.doing.seat() is some(seat) {
      is_open(seat, laws.caught_in_all(@dawn, @shrews, seat.site))
    }
  }
  // Nothing in a forest changes between one tick and the next.
  claim every method { @now == old @now + 1 or identical(self, old self) }
  claim every method { identical(@dawn, old @dawn) }

pub fn Forest.new(seed: Int) -> Forest { Forest.at(Dawn { seed }) }

// The same dawn and the same presses always give the same day.
pub fn Forest.at(dawn: Dawn) -> Forest {
  claim identical(result.dawn, dawn) and result.now == 0

  // Each shrew is asleep with an empty gut, and remembers just what it did.
  claim every i, shrew in result.shrews {
    shrew.doing == :asleep
      and shrew.gut.meals.is_empty()
      and identical(shrew.memory, dawn.memories[i])
  }

  // Every reserve is full, and every lid is dry.
  claim every site: Site {
    supply = result.supply(site)
    supply.reserve == supply.capacity and supply.licked == 0 and supply.lids == [0, 0, 0, 0]
  }

  Forest {
    dawn,
    shrews: Name.all.map(name => Shrew(name, memory: dawn.memories[Int(name)])),
    supplies: Site.all.map(site => plant.first_supply(site, dawn.gains)),
    dice: Dice(dawn.seed, days_gone: dawn.days_gone),
  }
}

pub fn Forest.supply(self, site: Site) -> read Nectar { @supplies[Int(site)] }

pub fn Forest.caught(self, site: Site) -> Size {
  claim result == laws.caught(@shrews, site)

  @shrews.sum(shrew => shrew.paid_to(site))
}

// This is the catch that opens pitchers, which in a season includes the earlier days'.
pub fn Forest.caught_in_all(self, site: Site) -> Size {
  claim result == laws.caught_in_all(@dawn, @shrews, site)

  @dawn.gains.head_start(site) + @caught(site)
}

// Returns the tick of each dropping that a plant has caught, in order.
pub fn Forest.catch_times(self, site: Site) -> List<Int> {
  droppings = @shrews.flat_map(shrew => shrew.gut.droppings)
  droppings.filter(dropping => dropping.is_caught_by(site)).map(dropping => dropping.at).sorted()
}

pub fn Forest.pitcher_count(self, site: Site) -> Int {
  plant.pitcher_count(site, @caught_in_all(site))
}

pub fn Forest.guest(self, seat: Seat) -> read Shrew? {
  claim if result is some(shrew) {
    shrew.doing.seat() == seat and @shrews.has(shrew)
  } else {
    not laws.is_taken(@shrews, seat)
  }

  @shrews.first_where(shrew => shrew.doing.seat() == seat)
}

// No shrew sets off for a berry after dusk, but one that's already on its way still has it.
pub fn Forest.has_had_last_meal(self) -> Bool {
  @now >= ticks.dusk and @shrews.all(shrew => not shrew.doing.leads_to_a_meal())
}

pub fn Forest.is_over(self) -> Bool {
  claim result == every shrew in @shrews { shrew.doing == :home }

  // The day never ends with a dropping still owed.
  claim if result {
    every shrew in @shrews { shrew.gut.droppings.size == shrew.gut.meals.size }
  }

  @shrews.all(shrew => shrew.doing == :home)
}

// `held` has the pitchers whose buttons the player is holding.
pub fn Forest.step(edit self, held: [Int]) {
  claim @now == old @now + 1

  // A plant brews at its own rate, as far as there's room, whatever the shrews do.
  claim every site: Site {
    before = old @supply(site)
    room = before.capacity - before.reserve
    @supply(site).brewed
      == before.brewed + min(plant.brew_rate(site, old @caught_in_all(site), @dawn.gains), room)
  }

  // Nectar that has been licked up never comes back, so a plant that's licked ends up with less.
  claim every i in 0..@supplies.size { @supplies[i].licked >= old @supplies[i].licked }
  claim every site: Site {
    (before, after) = (old @supply(site), @supply(site))
    if after.licked > before.licked { after.left() < before.left() }
  }

  // A lid gains just what's oozed on it, and loses just a lick to the shrew that's sitting on it.
  claim every seat: Seat {
    filled =
      lid_after_flow(old @supply(seat.site), seat, old @caught_in_all(seat.site), @dawn.gains, held)
    @supply(seat.site).lids[seat.pitcher]
      == laws.after_licking(filled, laws.is_taken(old @shrews, seat))
  }

  // Holding one pitcher never wets another, and nor does it wet a bud.
  claim every pitcher: Pitcher {
    if @supply(:yours).lids[pitcher] > old @supply(:yours).lids[pitcher] {
      held.has(pitcher) and pitcher < old @pitcher_count(:yours)
    }
  }

  // A guest stays, or leaves with its visit on record, by what's on its own lid.
  claim every i, before in old @shrews {
    is_wet = before.doing.seat() is some(seat)
      and lid_after_flow(
        old @supply(seat.site),
        seat,
        old @caught_in_all(seat.site),
        @dawn.gains,
        held,
      ) >= nectar.lick
    laws.keeps_its_visits(before, @shrews[i], is_wet)
  }

  // A shrew goes where its own memory and its own roll say, and no plant has a hand in the roll.
  claim identical(@dice, (old @dice).thrown(@shrews.size))
  claim every i, before in old @shrews {
    laws.goes_its_own_way(before, @shrews[i], @now, @dice.rolls[i])
  }

  // Every meal is counted, and no meal or dropping is ever made up, changed or lost.
  claim every i, before in old @shrews { laws.keeps_its_meals(before, @shrews[i], @now) }

  // Once the last meal is over, nobody ever eats again.
  claim if old @has_had_last_meal() {
    @has_had_last_meal()
      and every i, before in old @shrews { @shrews[i].gut.meals == before.gut.meals }
  }

  // A plant gains a dropping for each shrew that's sitting on it as its meal falls due.
  claim every site: Site {
    paying = (old @shrews).count(shrew => laws.is_paying(shrew, site, @now))
    laws.caught(@shrews, site) == laws.caught(old @shrews, site) + paying
  }

  // A shrew that has arrived takes the first pitcher that's free.
  claim every i in 0..@shrews.size {
    every seat: Seat {
      if is_open(seat, laws.caught_in_all(@dawn, old @shrews, seat.site)) {
        laws.is_not_kept_from(seat, i, old @shrews, @shrews)
      }
    }
  }

  // A shrew only takes a pitcher that was open before this tick.
  claim every shrew in @shrews {
    if shrew.doing.seat() is some(seat) {
      is_open(seat, laws.caught_in_all(@dawn, old @shrews, seat.site))
    }
  }

  catches = Site.all.map(site => @caught_in_all(site))
  presses.record(edit @pressed, @now, held)
  @now += 1
  @dice = @dice.thrown(@shrews.size)
  turns.run_plants(edit @supplies, catches, @dawn.gains, held)
  turns.run_shrews(edit @shrews, edit @supplies, @now, catches, @dawn.gains, @dice.rolls)
}
