// The two halves of a tick, in which each plant has a turn and then each shrew does. `supplies` and
// `catches` have an item for each plant. The claims here are the steps to those of `Forest.step`.
import ./dawn { Gains }
import ./laws
import ./nectar { Nectar }
import ./places { Pitcher, Seat, Site }
import ./plant { is_open, lid_after_flow }
import ./shrew { Shrew }

pub fn run_plants(edit supplies: [Nectar], catches: [Size], gains: Gains, held: [Int]) {
  proved require catches.size == Site.all.size and supplies.size == Site.all.size
  claim every site: Site {
    (before, after) = (old supplies[Int(site)], supplies[Int(site)])
    room = before.capacity - before.reserve
    after.brewed == before.brewed + min(plant.brew_rate(site, catches[Int(site)], gains), room)
      and after.licked == before.licked
  }

  claim every seat: Seat {
    (before, after) = (old supplies[Int(seat.site)], supplies[Int(seat.site)])
    after.lids[seat.pitcher] == lid_after_flow(before, seat, catches[Int(seat.site)], gains, held)
  }

  claim every pitcher: Pitcher {
    if supplies[Int(Site.yours)].lids[pitcher] > old supplies[Int(Site.yours)].lids[pitcher] {
      held.has(pitcher) and pitcher < plant.pitcher_count(:yours, catches[Int(Site.yours)])
    }
  }

  for site in Site.all {
    plant.flow(edit supplies[Int(site)], site, catches[Int(site)], gains, held)
  }
}

pub fn run_shrews(
  edit shrews: [Shrew],
  edit supplies: [Nectar],
  now: Int,
  catches: [Size],
  gains: Gains,
  rolls: [Size],
) {
  proved require catches.size == Site.all.size and supplies.size == Site.all.size
  proved require rolls.size == shrews.size
  proved require laws.are_seated_apart(shrews)
  proved require every shrew in shrews { laws.is_a_proper_guest(shrew, gains) }
  proved require every shrew in shrews { laws.is_on_time(shrew, now - 1) }
  proved require every shrew in shrews { is_on_open_seat(shrew, catches) }

  // These are about the seats.
  claim laws.are_seated_apart(shrews)
  claim every shrew in shrews {
    is_on_open_seat(shrew, catches) and laws.is_a_proper_guest(shrew, gains)
  }

  claim every i in 0..shrews.size {
    every seat: Seat {
      if is_open(seat, catches[Int(seat.site)]) {
        laws.is_not_kept_from(seat, i, old shrews, shrews)
      }
    }
  }

  // These are about each shrew's own doings, and its droppings.
  claim every i, before in old shrews {
    has_had_turn(before, shrews[i], laws.has_wet_lid(before, old supplies), now, rolls[i])
  }

  claim every site: Site {
    paying = (old shrews).count(shrew => laws.is_paying(shrew, site, now))
    laws.caught(shrews, site) == laws.caught(old shrews, site) + paying
  }

  // These are about the nectar.
  claim every i in 0..supplies.size {
    supplies[i].brewed == old supplies[i].brewed and supplies[i].licked >= old supplies[i].licked
  }

  claim every site: Site {
    supplies[Int(site)].licked - old supplies[Int(site)].licked
      == laws.credited(shrews, site) - laws.credited(old shrews, site)
  }

  claim every seat: Seat {
    laws.lid(supplies, seat)
      == laws.after_licking(laws.lid(old supplies, seat), laws.is_taken(old shrews, seat))
  }

  claim every pitcher: Pitcher {
    supplies[Int(Site.yours)].lids[pitcher] <= old supplies[Int(Site.yours)].lids[pitcher]
  }

  for index in 0..shrews.size {
    invariant every i in index..shrews.size { identical(shrews[i], old shrews[i]) }
    invariant laws.are_seated_apart(shrews)
    invariant every shrew in shrews {
      is_on_open_seat(shrew, catches) and laws.is_a_proper_guest(shrew, gains)
    }

    invariant every i in 0..index {
      every seat: Seat {
        if is_open(seat, catches[Int(seat.site)]) {
          laws.is_not_kept_from(seat, i, old shrews, shrews[..index])
        }
      }
    }

    invariant every i in 0..index {
      before = old shrews[i]
      has_had_turn(before, shrews[i], laws.has_wet_lid(before, old supplies), now, rolls[i])
    }

    invariant every site: Site {
      paying = (old shrews)[..index].count(shrew => laws.is_paying(shrew, site, now))
      laws.caught(shrews, site) == laws.caught(old shrews, site) + paying
    }

    invariant every site: Site {
      supplies[Int(site)].licked - old supplies[Int(site)].licked
        == laws.credited(shrews, site) - laws.credited(old shrews, site)
    }

    invariant every seat: Seat {
      has_guest = laws.is_taken((old shrews)[..index], seat)
      laws.lid(supplies, seat) == laws.after_licking(laws.lid(old supplies, seat), has_guest)
    }

    // This follows from the one above, but the proof is far quicker with it.
    invariant every pitcher: Pitcher {
      supplies[Int(Site.yours)].lids[pitcher] <= old supplies[Int(Site.yours)].lids[pitcher]
    }

    vacancy = find_vacancy(shrews, index, catches)
    take_turn(edit shrews[index], edit supplies, now, vacancy, gains, rolls[index])
  }
}

spec fn has_had_turn(before: Shrew, after: Shrew, is_wet: Bool, now: Int, roll: Size) -> Bool {
  laws.is_on_time(after, now)
    and identical(after.woke_with, before.woke_with)
    and laws.keeps_its_meals(before, after, now)
    and laws.keeps_its_visits(before, after, is_wet)
    and laws.goes_its_own_way(before, after, now, roll)
}

spec fn is_on_open_seat(shrew: Shrew, catches: [Size]) -> Bool {
  if shrew.doing.seat() is some(seat) { is_open(seat, catches[Int(seat.site)]) } else { true }
}

// Returns the first free pitcher of the plant that this shrew is waiting at.
fn find_vacancy(shrews: [Shrew], index: Int, catches: [Size]) -> Seat? {
  claim if result is some(seat) {
    every shrew in shrews { shrew.doing.seat() != seat }
  }

  claim if result is some(seat) {
    is_open(seat, catches[Int(seat.site)]) and shrews[index].is_waiting_at(seat.site)
  }

  claim every seat: Seat {
    if shrews[index].is_waiting_at(seat.site) and is_open(seat, catches[Int(seat.site)]) {
      laws.is_taken(shrews, seat) or (result is some(first) and first.pitcher <= seat.pitcher)
    }
  }

  :waiting(site, _) = shrews[index].doing else return none
  for pitcher in 0..plant.pitcher_count(site, catches[Int(site)]) {
    seat = Seat { site, pitcher }
    if shrews.all(shrew => shrew.doing.seat() != seat) { return seat }
  }

  none
}

fn take_turn(
  edit shrew: Shrew,
  edit supplies: [Nectar],
  now: Int,
  vacancy: Seat?,
  gains: Gains,
  roll: Size,
) {
  proved require supplies.size == Site.all.size
  proved require if vacancy is some(seat) { shrew.is_waiting_at(seat.site) }
  proved require laws.is_a_proper_guest(shrew, gains)
  claim laws.is_a_proper_guest(shrew, gains)
  claim identical(shrew.woke_with, old shrew.woke_with)
  claim if vacancy is some(seat) { shrew.doing.seat() == seat }
  claim laws.keeps_its_meals(old shrew, shrew, now)
  claim laws.goes_its_own_way(old shrew, shrew, now, roll)
  claim laws.keeps_its_visits(old shrew, shrew, laws.has_wet_lid(old shrew, old supplies))
  claim every site: Site {
    supplies[Int(site)].licked - old supplies[Int(site)].licked
      == (shrew.licks_at(site) - old shrew.licks_at(site)) * nectar.lick
  }

  claim every seat: Seat {
    laws.lid(supplies, seat)
      == laws.after_licking(laws.lid(old supplies, seat), old shrew.doing.seat() == seat)
  }

  claim if laws.is_on_time(old shrew, now - 1) { laws.is_on_time(shrew, now) }
  claim if shrew.doing.seat() is some(seat) { old shrew.doing.seat() == seat or vacancy == seat }
  claim every site: Site {
    shrew.paid_to(site)
      == old shrew.paid_to(site) + (if laws.is_paying(old shrew, site, now) { 1 } else { 0 })
  }

  claim every i in 0..supplies.size { supplies[i].licked >= old supplies[i].licked }
  claim every pitcher: Pitcher {
    supplies[Int(Site.yours)].lids[pitcher] <= old supplies[Int(Site.yours)].lids[pitcher]
  }

  shrew.digest(now)
  if shrew.doing.seat() is some(seat) { shrew.feed(edit supplies[Int(seat.site)]) }
  if vacancy is some(seat) { shrew.sit(seat, now, gains) }
  shrew.move_on(now, roll)
}
