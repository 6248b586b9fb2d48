// The terms in which the rules of a whole tick are stated. Only claims use them.
import ./nectar { Nectar }
import ./places { Seat, Site }
import ./shrew { Shrew, Visit, patience }

pub spec fn is_on_time(shrew: Shrew, now: Int) -> Bool {
  (meals, droppings) = (shrew.gut.meals, shrew.gut.droppings)
  is_overdue = meals.size > droppings.size and meals[meals.size - 1] + shrew.gut.delay <= now
  not is_overdue and every dropping in droppings { dropping.at <= now }
}

pub spec fn is_paying(shrew: Shrew, site: Site, now: Int) -> Bool {
  shrew.gut.due_at() == now and shrew.doing.seat()?.site == site
}

pub spec fn caught(shrews: [Shrew], site: Site) -> Int {
  shrews.sum(shrew => shrew.gut.droppings.count(dropping => dropping.is_caught_by(site)))
}

pub spec fn are_seated_apart(shrews: [Shrew]) -> Bool {
  every a in 0..shrews.size {
    every b in 0..shrews.size {
      a == b or shrews[a].doing.seat() is none or shrews[a].doing.seat() != shrews[b].doing.seat()
    }
  }
}

pub spec fn is_taken(shrews: [Shrew], seat: Seat) -> Bool {
  any shrew in shrews { shrew.doing.seat() == seat }
}

pub spec fn lid(supplies: [Nectar], seat: Seat) -> Int {
  supplies[Int(seat.site)].lids[seat.pitcher]
}

pub spec fn after_licking(puddle: Int, has_guest: Bool) -> Int {
  if has_guest and puddle >= nectar.lick { puddle - nectar.lick } else { puddle }
}

// This is all the nectar that the shrews think they have had from a plant.
pub spec fn credited(shrews: [Shrew], site: Site) -> Int {
  shrews.sum(shrew => shrew.licks_at(site)) * nectar.lick
}

// A guest licks if its lid is wet. It stays in that seat until its patience is used up, and then
// the visit goes on its record. Nothing else does.
pub spec fn keeps_its_visits(before: Shrew, after: Shrew, is_wet: Bool) -> Bool {
  :seated(visit) = before.doing else return after.visits == before.visits
  if is_wet {
    return after.doing is :seated(longer)
      and is_visit(longer, visit, visit.licks + 1, visit.dry_ticks)
      and after.visits == before.visits
  }

  if visit.dry_ticks + 1 < patience {
    return after.doing is :seated(longer)
      and is_visit(longer, visit, visit.licks, visit.dry_ticks + 1)
      and after.visits == before.visits
  }

  after.doing is :running(_)
    and after.visits.last() is some(whole)
    and is_visit(whole, visit, visit.licks, patience)
    and after.visits == before.visits + [whole]
}

spec fn is_visit(visit: Visit, begun: Visit, licks: Int, dry_ticks: Int) -> Bool {
  visit.seat == begun.seat
    and visit.since == begun.since
    and visit.licks == licks
    and visit.dry_ticks == dry_ticks
}

pub spec fn has_patience_left(shrew: Shrew) -> Bool {
  if shrew.doing is :seated(visit) { visit.dry_ticks < patience } else { true }
}

pub spec fn has_wet_lid(shrew: Shrew, supplies: [Nectar]) -> Bool {
  shrew.doing.seat() is some(seat) and lid(supplies, seat) >= nectar.lick
}
