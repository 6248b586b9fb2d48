// The whole game, which is five plants and eight shrews, moved on a tick at a time.
import random
import ./cast { Name }
import ./nectar { Nectar }
import ./places { Pitcher, Seat, Site }
import ./plant { is_open, lid_after_flow }
import ./shrew { Shrew }

pub type Forest {
  pub readonly now: Int = 0,
  pub readonly shrews: List<Shrew>,
  supplies: List<Nectar>,
  dice: random.Rng,
}
  claim @supplies.size == Site.all.size
  // No dropping is ever late, or early.
  claim every shrew in @shrews { is_on_time(shrew, @now) }
  // No two shrews ever share a pitcher.
  claim are_seated_apart(@shrews)
  // No shrew ever sits on a bud.
  claim every shrew in @shrews {
    if shrew.doing.seat() is some(seat) { is_open(seat, caught(@shrews, seat.site)) }
  }

spec fn caught(shrews: [Shrew], site: Site) -> Int {
  shrews.sum(shrew => shrew.gut.droppings.count(dropping => dropping.is_caught_by(site)))
}

spec fn is_on_time(shrew: Shrew, now: Int) -> Bool {
  (meals, droppings) = (shrew.gut.meals, shrew.gut.droppings)
  is_overdue = meals.size > droppings.size and meals[meals.size - 1] + shrew.gut.delay <= now
  not is_overdue and every dropping in droppings { dropping.at <= now }
}

spec fn are_seated_apart(shrews: [Shrew]) -> Bool {
  every a in 0..shrews.size {
    every b in 0..shrews.size {
      a == b or shrews[a].doing.seat() is none or shrews[a].doing.seat() != shrews[b].doing.seat()
    }
  }
}

// The same seed and the same presses always give the same day.
pub fn Forest.new(seed: Int) -> Forest {
  Forest {
    shrews: Name.all.map(name => Shrew(name)),
    supplies: Site.all.map(site => plant.first_supply(site)),
    dice: random.new(seed),
  }
}

pub fn Forest.supply(self, site: Site) -> read Nectar { @supplies[Int(site)] }

pub fn Forest.earned(self, site: Site) -> Size {
  claim result == caught(@shrews, site)

  @shrews.sum(shrew => shrew.paid_to(site))
}

// Returns the tick of each dropping that a plant has caught, in order.
pub fn Forest.catch_times(self, site: Site) -> List<Int> {
  droppings = @shrews.flat_map(shrew => shrew.gut.droppings)
  droppings.filter(dropping => dropping.is_caught_by(site)).map(dropping => dropping.at).sorted()
}

pub fn Forest.pitcher_count(self, site: Site) -> Int { plant.pitcher_count(site, @earned(site)) }

pub fn Forest.guest(self, seat: Seat) -> read Shrew? {
  @shrews.first_where(shrew => shrew.doing.seat() == seat)
}

pub fn Forest.is_over(self) -> Bool {
  // The day never ends with a dropping still owed.
  claim if result {
    every shrew in @shrews { shrew.gut.droppings.size == shrew.gut.meals.size }
  }

  @shrews.all(shrew => shrew.doing == :home)
}

// `held` has the pitchers whose buttons the player is holding.
pub fn Forest.step(edit self, held: [Int]) {
  claim @now == old @now + 1

  // A plant brews at its own rate, as far as there's room, whatever the shrews do.
  claim every site: Site {
    before = old @supply(site)
    room = before.capacity - before.reserve
    @supply(site).brewed == before.brewed + min(plant.brew_rate(site, old @earned(site)), room)
  }

  // Nectar that has been licked up never comes back, so a plant that's licked ends up with less.
  claim every i in 0..@supplies.size { @supplies[i].licked >= old @supplies[i].licked }
  claim every site: Site {
    (before, after) = (old @supply(site), @supply(site))
    if after.licked > before.licked { after.left() < before.left() }
  }

  // A lid gains just what's oozed on it, and loses just a lick to the shrew that's sitting on it.
  claim every seat: Seat {
    filled = lid_after_flow(old @supply(seat.site), seat, old @earned(seat.site), held)
    @supply(seat.site).lids[seat.pitcher] == after_licking(filled, is_taken(old @shrews, seat))
  }

  // Holding one pitcher never wets another, and nor does it wet a bud.
  claim every pitcher: Pitcher {
    if @supply(:yours).lids[pitcher] > old @supply(:yours).lids[pitcher] {
      held.has(pitcher) and pitcher < old @pitcher_count(:yours)
    }
  }

  // A plant gains a dropping for each shrew that's sitting on it as its meal falls due.
  claim every site: Site {
    paying = (old @shrews).count(shrew => is_paying(shrew, site, @now))
    caught(@shrews, site) == caught(old @shrews, site) + paying
  }

  // A shrew only takes a pitcher that was open before this tick.
  claim every shrew in @shrews {
    if shrew.doing.seat() is some(seat) { is_open(seat, caught(old @shrews, seat.site)) }
  }

  earnings = Site.all.map(site => @earned(site))
  @now += 1
  run_plants(edit @supplies, earnings, held)
  take_turns(edit @shrews, edit @supplies, @now, earnings, edit @dice)
}

fn run_plants(edit supplies: [Nectar], earnings: [Size], held: [Int]) {
  proved require earnings.size == Site.all.size and supplies.size == Site.all.size
  claim every site: Site {
    (before, after) = (old supplies[Int(site)], supplies[Int(site)])
    room = before.capacity - before.reserve
    after.brewed == before.brewed + min(plant.brew_rate(site, earnings[Int(site)]), room)
      and after.licked == before.licked
  }

  claim every seat: Seat {
    (before, after) = (old supplies[Int(seat.site)], supplies[Int(seat.site)])
    after.lids[seat.pitcher] == lid_after_flow(before, seat, earnings[Int(seat.site)], held)
  }

  for site in Site.all {
    plant.flow(edit supplies[Int(site)], site, earnings[Int(site)], held)
  }
}

fn take_turns(
  edit shrews: [Shrew],
  edit supplies: [Nectar],
  now: Int,
  earnings: [Size],
  edit dice: random.Rng,
) {
  proved require earnings.size == Site.all.size and supplies.size == Site.all.size
  proved require are_seated_apart(shrews)
  proved require every shrew in shrews { is_on_time(shrew, now - 1) }
  proved require every shrew in shrews { is_on_open_seat(shrew, earnings) }
  claim are_seated_apart(shrews)
  claim every shrew in shrews { is_on_time(shrew, now) and is_on_open_seat(shrew, earnings) }
  claim every site: Site {
    caught(shrews, site)
      == caught(old shrews, site) + (old shrews).count(shrew => is_paying(shrew, site, now))
  }

  claim every i in 0..supplies.size {
    supplies[i].brewed == old supplies[i].brewed and supplies[i].licked >= old supplies[i].licked
  }

  claim every seat: Seat {
    lid(supplies, seat) == after_licking(lid(old supplies, seat), is_taken(old shrews, seat))
  }

  for index in 0..shrews.size {
    invariant every seat: Seat {
      lid(supplies, seat)
        == after_licking(lid(old supplies, seat), is_taken((old shrews)[..index], seat))
    }

    invariant are_seated_apart(shrews)
    invariant every shrew in shrews { is_on_open_seat(shrew, earnings) }
    invariant every i in index..shrews.size { identical(shrews[i], old shrews[i]) }
    invariant every site: Site {
      caught(shrews, site)
        == caught(old shrews, site)
          + (old shrews)[..index].count(shrew => is_paying(shrew, site, now))
    }

    vacancy = find_vacancy(shrews, index, earnings)
    take_turn(edit shrews[index], edit supplies, now, vacancy, dice.below(1_000_000_000))
  }
}

spec fn is_on_open_seat(shrew: Shrew, earnings: [Size]) -> Bool {
  if shrew.doing.seat() is some(seat) { is_open(seat, earnings[Int(seat.site)]) } else { true }
}

spec fn is_taken(shrews: [Shrew], seat: Seat) -> Bool {
  any shrew in shrews { shrew.doing.seat() == seat }
}

spec fn lid(supplies: [Nectar], seat: Seat) -> Int { supplies[Int(seat.site)].lids[seat.pitcher] }

spec fn after_licking(puddle: Int, has_guest: Bool) -> Int {
  if has_guest and puddle >= nectar.lick { puddle - nectar.lick } else { puddle }
}

spec fn is_paying(shrew: Shrew, site: Site, now: Int) -> Bool {
  shrew.gut.due_at() == now and shrew.doing.seat()?.site == site
}

// Returns the first free pitcher of the plant that this shrew is waiting at.
fn find_vacancy(shrews: [Shrew], index: Int, earnings: [Size]) -> Seat? {
  claim if result is some(seat) {
    every shrew in shrews { shrew.doing.seat() != seat }
  }

  claim if result is some(seat) { is_open(seat, earnings[Int(seat.site)]) }

  :waiting(site, _) = shrews[index].doing else return none
  for pitcher in 0..plant.pitcher_count(site, earnings[Int(site)]) {
    seat = Seat { site, pitcher }
    if shrews.all(shrew => shrew.doing.seat() != seat) { return seat }
  }

  none
}

fn take_turn(edit shrew: Shrew, edit supplies: [Nectar], now: Int, vacancy: Seat?, roll: Size) {
  proved require supplies.size == Site.all.size
  claim every seat: Seat {
    lid(supplies, seat) == after_licking(lid(old supplies, seat), old shrew.doing.seat() == seat)
  }

  claim if is_on_time(old shrew, now - 1) { is_on_time(shrew, now) }
  claim if shrew.doing.seat() is some(seat) { old shrew.doing.seat() == seat or vacancy == seat }
  claim every site: Site {
    shrew.paid_to(site)
      == old shrew.paid_to(site) + (if is_paying(old shrew, site, now) { 1 } else { 0 })
  }

  claim every i in 0..supplies.size { supplies[i].licked >= old supplies[i].licked }

  shrew.digest(now)
  if shrew.doing.seat() is some(seat) { shrew.feed(edit supplies[Int(seat.site)]) }
  if vacancy is some(seat) { shrew.sit(seat, now) }
  shrew.move_on(now, roll)
}
