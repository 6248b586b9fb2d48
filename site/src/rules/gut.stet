// A shrew's digestion, which turns each meal into one dropping after a fixed delay.
import ./places { Point, Seat, Site }

pub type Delay = Int where it > 0
pub type Landing = pitcher(Seat) | ground(Point)
pub data Dropping { at: Int, landing: Landing }

pub fn Dropping.is_caught_by(self, site: Site) -> Bool {
  @landing is :pitcher(seat) and seat.site == site
}

// `meals` has the tick of each meal so far.
pub type Gut {
  pub readonly delay: Delay,
  pub readonly meals: List<Int> = [],
  pub readonly droppings: List<Dropping> = [],
}
  // Every meal has one dropping, apart from the one that's being digested.
  claim @droppings.size <= @meals.size <= @droppings.size + 1
  claim every i in 0..@droppings.size { @droppings[i].at == @meals[i] + @delay }

pub fn Gut.new(delay: Delay) -> Gut { Gut { delay } }

pub fn Gut.is_empty(self) -> Bool { @meals.size == @droppings.size }

// Returns when the meal that's being digested will drop, if there is one.
pub fn Gut.due_at(self) -> Int? {
  if @is_empty() { none } else { @meals[@meals.size - 1] + @delay }
}

pub fn Gut.since_meal(self, now: Int) -> Int? { now - try @meals.last() }

pub fn Gut.time_left(self, now: Int) -> Int? { (try @due_at()) - now }

pub fn Gut.eat(edit self, now: Int) {
  proved require @is_empty()
  claim @due_at() == now + @delay

  @meals.push(now)
}

// This has to be called at every tick, with the place where a dropping would land.
pub fn Gut.digest(edit self, now: Int, landing: Landing) {
  claim if old @due_at() == now {
    @droppings == old @droppings + [Dropping { at: now, landing }] and @is_empty()
  } else {
    identical(self, old self)
  }

  if @due_at() == now { @droppings.push(Dropping { at: now, landing }) }
}
