// One shrew's day. It eats a berry, tours the pitcher plants until that has dropped, and goes back
// for another.
import ./cast { Name }
import ./dawn { Gains }
import ./gut { Dropping, Gut, Landing }
import ./memory { Memory }
import ./nectar { Nectar }
import ./places { Bush, Place, Seat, Site, nearest_bush }
import ./ticks
import ./trip { Trip }

// A shrew waits this long at a plant whose pitchers are all taken.
pub const longest_wait = 30

pub const meal_time = 20

// `is_sweet` and `is_soft` are what the shrew finds of the nectar and the rim, once it has sat
// down.
pub data Visit {
  seat: Seat,
  since: Int,
  is_sweet: Bool,
  is_soft: Bool,
  licks: Size = 0,
  dry_ticks: Size = 0,
}

// In the whole of one visit, a shrew puts up with a dry lid for this many ticks.
pub fn Visit.patience(self) -> Int {
  if @is_soft { 40 } else { 28 }
}

pub type Activity =
  | asleep
  | running(Trip)
  | eating(bush: Bush, since: Int)
  | waiting(site: Site, since: Int)
  | seated(Visit)
  | home

pub fn Activity.seat(self) -> Seat? {
  if self is :seated(visit) { visit.seat } else { none }
}

fn Activity.is_touring(self) -> Bool {
  match self {
    :running(trip) => trip.to is :plant(_)
    :waiting(_, _) | :seated(_) => true
    else => false
  }
}

pub fn Activity.leads_to_a_meal(self) -> Bool {
  match self {
    :running(trip) => trip.to is :bush(_)
    :eating(_, _) => true
    else => false
  }
}

// `visits` and `trips` have today's that are over.
pub type Shrew {
  pub readonly name: Name,
  pub readonly gut: Gut,
  pub readonly woke_with: Memory,
  pub readonly memory: Memory,
  pub readonly doing: Activity = :asleep,
  pub readonly visits: List<Visit> = [],
  pub readonly trips: List<Trip> = [],
}
  claim @gut.delay == @name.delay()
  // A shrew neither eats again nor goes home while it's carrying a meal.
  claim @doing.is_touring() or @gut.is_empty()
  // It remembers just the plants that it knew at dawn, and those that it has sat on since.
  claim every site: Site {
    (@memory.recall(site) is not none)
      == (@woke_with.recall(site) is not none or @visits.any(visit => visit.seat.site == site))
  }
  // What it expects of a plant is changed by the licks of its own visits there, and nothing else.
  claim every site: Site {
    @memory.recall(site) == impression(@woke_with, @visits, site)
  }
  claim every method { identical(@woke_with, old @woke_with) }

spec fn impression(woke_with: Memory, visits: [Visit], site: Site) -> Int? {
  latest = visits.last() else return woke_with.recall(site)
  earlier = impression(woke_with, visits[..visits.size - 1], site)
  if latest.seat.site != site { return earlier }
  worth = if latest.is_sweet { 2 } else { 1 }
  (expected, given) = (earlier else memory.hope, min(worth * latest.licks, memory.greatest_reward))
  if given > expected { (expected + given) / 2 } else { (3 * expected + given) / 4 }
}

pub fn Shrew.new(name: Name, memory: Memory = Memory()) -> Shrew {
  Shrew { name, gut: Gut(name.delay()), woke_with: memory, memory }
}

pub spec fn Shrew.is_waiting_at(self, site: Site) -> Bool {
  @doing is :waiting(here, _) and here == site
}

pub fn Shrew.paid_to(self, site: Site) -> Size {
  @gut.droppings.count(dropping => dropping.is_caught_by(site))
}

// This counts all its licks at that plant, with those of the visit that it's on.
pub spec fn Shrew.licks_at(self, site: Site) -> Int {
  so_far = if @doing is :seated(visit) and visit.seat.site == site { visit.licks } else { 0 }
  so_far + @visits.sum(past => if past.seat.site == site { past.licks } else { 0 })
}

// A visit lasts for one tick for each lick and each dry sniff.
pub fn Shrew.paid_during(self, visit: Visit) -> Bool {
  @gut.droppings.any(dropping => 0 < dropping.at - visit.since <= visit.licks + visit.dry_ticks)
}

fn Shrew.landing(self, now: Int) -> Landing {
  claim every seat: Seat { (result == :pitcher(seat)) == (@doing.seat() == seat) }

  match @doing {
    :seated(visit) => :pitcher(visit.seat)
    :running(trip) => :ground(trip.point_at(now))
    :waiting(site, _) => :ground(Place.plant(site).point())
    :eating(bush, _) => :ground(Place.bush(bush).point())
    :asleep | :home => :ground(Place.nest.point())
  }
}

// A dropping that's due falls wherever the shrew is. Nothing can hurry it or hold it back.
pub fn Shrew.digest(edit self, now: Int) {
  claim every site: Site {
    is_paid = old @gut.due_at() == now and old @doing.seat()?.site == site
    @paid_to(site) == old @paid_to(site) + (if is_paid { 1 } else { 0 })
  }

  @gut.digest(now, @landing(now))
}

pub fn Shrew.sit(edit self, seat: Seat, now: Int, gains: Gains) {
  (is_sweet, is_soft) = (gains.has(seat.site, :sweet_nectar), gains.has(seat.site, :soft_rim))
  @doing = :seated(Visit { seat, since: now, is_sweet, is_soft })
}

// A seated shrew licks its lid, or else loses a little of its patience.
pub fn Shrew.feed(edit self, edit supply: Nectar) {
  // The shrew is credited with just what the plant lost.
  claim if old @doing is :seated(before) {
    @doing is :seated(after)
      and (after.licks - before.licks) * nectar.lick == supply.licked - old supply.licked
      and (after.dry_ticks == before.dry_ticks) == old supply.is_wet(before.seat.pitcher)
  }

  if edit @doing is :seated(visit) {
    if supply.take_lick(visit.seat.pitcher) { visit.licks += 1 } else { visit.dry_ticks += 1 }
  }
}

// The shrew starts its next activity, if it has finished this one. It's shown none of the plants.
pub fn Shrew.move_on(edit self, now: Int, roll: Size) {
  claim if old @doing is :seated(visit) {
    if visit.dry_ticks < visit.patience() {
      identical(self, old self)
    } else {
      @doing is :running(_)
    }
  }

  // A memory changes only as the shrew leaves that very plant.
  claim every site: Site {
    old @doing.seat()?.site == site or @memory.recall(site) == old @memory.recall(site)
  }

  match @doing {
    :asleep if now >= @name.wakes_at() => @set_off(:nest, now, roll)
    :running(trip) if now >= trip.ends_at => @arrive(trip, now)
    :eating(bush, since) if now >= since + meal_time => {
      @doing = :running(Trip(:bush(bush), :plant(@memory.choose(:bush(bush), roll)), now))
      @gut.eat(now)
    }
    :waiting(site, since) if now >= since + longest_wait => @set_off(:plant(site), now, roll)
    :seated(visit) if visit.dry_ticks >= visit.patience() => @leave(visit, now, roll)
    else => return
  }
}

fn Shrew.arrive(edit self, trip: Trip, now: Int) {
  proved require @doing == :running(trip)

  @trips.push(trip)
  @doing = match trip.to {
    :plant(site) => :waiting(site, now)
    :bush(bush) => :eating(bush, now)
    :nest => :home
  }
}

fn Shrew.leave(edit self, visit: Visit, now: Int, roll: Size) {
  @memory.record(visit.seat.site, if visit.is_sweet { 2 * visit.licks } else { visit.licks })
  @visits.push(visit)
  @set_off(:plant(visit.seat.site), now, roll)
}

fn Shrew.set_off(edit self, from: Place, now: Int, roll: Size) {
  @doing = :running(Trip(from, @next_stop(from, now, roll), now, seat: @doing.seat()))
}

fn Shrew.next_stop(self, from: Place, now: Int, roll: Size) -> Place {
  if not @gut.is_empty() { return :plant(@memory.choose(from, roll)) }
  if now < ticks.dusk { :bush(nearest_bush(from)) } else { :nest }
}
