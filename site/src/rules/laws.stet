// The terms in which the rules of a whole tick are stated. Only claims use them.
import ./dawn { Dawn, Gains }
import ./nectar { Nectar }
import ./places { Place, Seat, Site, distance, nearest_bush }
import ./shrew { Shrew, Visit, longest_wait, meal_time }
import ./ticks
import ./trip { speed }

pub spec fn is_on_time(shrew: Shrew, now: Int) -> Bool {
  (meals, droppings) = (shrew.gut.meals, shrew.gut.droppings)
  is_overdue = meals.size > droppings.size and meals[meals.size - 1] + shrew.gut.delay <= now
  not is_overdue and every dropping in droppings { dropping.at <= now }
}

// A shrew has one more meal just as it finishes a berry, and one more dropping just as that's due.
pub spec fn keeps_its_meals(before: Shrew, after: Shrew, now: Int) -> Bool {
  (was, gut) = (before.gut, after.gut)
  has_eaten = before.doing is :eating(_, _) and after.doing is not :eating(_, _)
  after.name == before.name
    and gut.meals == (if has_eaten { was.meals + [now] } else { was.meals })
    and gut.droppings.size == was.droppings.size + (if was.due_at() == now { 1 } else { 0 })
    and gut.droppings[..was.droppings.size] == was.droppings
}

pub spec fn is_paying(shrew: Shrew, site: Site, now: Int) -> Bool {
  shrew.gut.due_at() == now and shrew.doing.seat()?.site == site
}

pub spec fn caught(shrews: [Shrew], site: Site) -> Int {
  shrews.sum(shrew => shrew.gut.droppings.count(dropping => dropping.is_caught_by(site)))
}

pub spec fn caught_in_all(dawn: Dawn, shrews: [Shrew], site: Site) -> Int {
  caught(shrews, site) + (if site == :yours { dawn.gains.caught } else { 0 })
}

pub spec fn are_seated_apart(shrews: [Shrew]) -> Bool {
  every a in 0..shrews.size {
    every b in 0..shrews.size {
      a == b or shrews[a].doing.seat() is none or shrews[a].doing.seat() != shrews[b].doing.seat()
    }
  }
}

pub spec fn is_taken(shrews: [Shrew], seat: Seat) -> Bool {
  any shrew in shrews { shrew.doing.seat() == seat }
}

// A shrew that was waiting for this seat has taken it or an earlier one, unless another shrew had
// it.
pub spec fn is_not_kept_from(seat: Seat, index: Int, before: [Shrew], after: [Shrew]) -> Bool {
  if not (before.get(index) is some(shrew) and shrew.is_waiting_at(seat.site)) { return true }
  has_sat = after.get(index)?.doing.seat() is some(own) and own.pitcher <= seat.pitcher
  has_sat or is_taken(before, seat) or is_taken(after, seat)
}

pub spec fn lid(supplies: [Nectar], seat: Seat) -> Int {
  supplies[Int(seat.site)].lids[seat.pitcher]
}

pub spec fn after_licking(puddle: Int, has_guest: Bool) -> Int {
  if has_guest and puddle >= nectar.lick { puddle - nectar.lick } else { puddle }
}

// This is all the nectar that the shrews think they have had from a plant.
pub spec fn credited(shrews: [Shrew], site: Site) -> Int {
  shrews.sum(shrew => shrew.licks_at(site)) * nectar.lick
}

// A guest licks if its lid is wet. It stays in that seat until its patience is used up, and then
// the visit goes on its record. Nothing else does.
pub spec fn keeps_its_visits(before: Shrew, after: Shrew, is_wet: Bool) -> Bool {
  :seated(visit) = before.doing else return after.visits == before.visits
  if is_wet {
    return after.doing is :seated(longer)
      and is_visit(longer, visit, visit.licks + 1, visit.dry_ticks)
      and after.visits == before.visits
  }

  if visit.dry_ticks + 1 < visit.patience() {
    return after.doing is :seated(longer)
      and is_visit(longer, visit, visit.licks, visit.dry_ticks + 1)
      and after.visits == before.visits
  }

  after.doing is :running(_)
    and after.visits.last() is some(whole)
    and is_visit(whole, visit, visit.licks, visit.patience())
    and after.visits == before.visits + [whole]
}

spec fn is_visit(visit: Visit, begun: Visit, licks: Int, dry_ticks: Int) -> Bool {
  visit.seat == begun.seat
    and visit.since == begun.since
    and visit.is_sweet == begun.is_sweet
    and visit.is_soft == begun.is_soft
    and visit.licks == licks
    and visit.dry_ticks == dry_ticks
}

// A guest has patience left. Its nectar is sweet, and its rim soft, just if it's at your plant and
// you had that growth at dawn.
pub spec fn is_a_proper_guest(shrew: Shrew, gains: Gains) -> Bool {
  :seated(visit) = shrew.doing else return true
  is_yours = visit.seat.site == :yours
  visit.dry_ticks < visit.patience()
    and visit.is_sweet == (is_yours and gains.growths.has(:sweet_nectar))
    and visit.is_soft == (is_yours and gains.growths.has(:soft_rim))
}

pub spec fn has_wet_lid(shrew: Shrew, supplies: [Nectar]) -> Bool {
  shrew.doing.seat() is some(seat) and lid(supplies, seat) >= nectar.lick
}

// This is what a shrew does next. No plant's state comes into it, and just two things are left
// open: whether a shrew that has arrived finds a seat, and whether a guest stays.
pub spec fn goes_its_own_way(before: Shrew, after: Shrew, now: Int, roll: Size) -> Bool {
  carries_on = after.doing == before.doing
  match before.doing {
    :asleep if now < before.name.wakes_at() => carries_on
    :asleep => has_set_off(after, :nest, now, roll)
    :running(trip) if now < trip.ends_at => carries_on
    :running(trip) => has_arrived(after, trip.to, now)
    :eating(_, since) if now < since + meal_time => carries_on
    :eating(bush, _) => has_set_off(after, :bush(bush), now, roll)
    :waiting(site, _) if after.doing is :seated(visit) =>
      visit.seat.site == site and visit.since == now and visit.licks == 0 and visit.dry_ticks == 0
    :waiting(_, since) if now < since + longest_wait => carries_on
    :waiting(site, _) => has_set_off(after, :plant(site), now, roll)
    :seated(visit) =>
      after.doing.seat() == visit.seat or has_set_off(after, :plant(visit.seat.site), now, roll)
    :home => carries_on
  }
}

spec fn has_set_off(shrew: Shrew, from: Place, now: Int, roll: Size) -> Bool {
  :running(trip) = shrew.doing else return false
  is_right_way = match trip.to {
    :plant(site) => not shrew.gut.is_empty() and site == shrew.memory.choose(from, roll)
    :bush(bush) => shrew.gut.is_empty() and now < ticks.dusk and bush == nearest_bush(from)
    :nest => shrew.gut.is_empty() and now >= ticks.dusk
  }

  is_right_way
    and trip.from == from
    and trip.starts_at == now
    and trip.ends_at == now + 1 + distance(from, trip.to) / speed
}

spec fn has_arrived(shrew: Shrew, place: Place, now: Int) -> Bool {
  match shrew.doing {
    :waiting(site, since) => place == :plant(site) and since == now
    :eating(bush, since) => place == :bush(bush) and since == now
    :home => place == :nest
    else => false
  }
}
