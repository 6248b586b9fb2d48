// A run from one place to another.
import ./places { Place, Point, Seat, distance }

// This is in units of the map at each tick.
pub const speed = 8

// `seat` is the pitcher that the shrew jumped down from, if it was on one.
pub data Trip { from: Place, to: Place, seat: Seat?, starts_at: Int, ends_at: Int }

pub fn Trip.new(from: Place, to: Place, now: Int, seat: Seat? = none) -> Trip {
  Trip { from, to, seat, starts_at: now, ends_at: now + 1 + distance(from, to) / speed }
}

pub fn Trip.point_at(self, now: Int) -> Point {
  (from, to) = (@from.point(), @to.point())
  (done, whole) = (now - @starts_at, @ends_at - @starts_at)
  Point { x: from.x + (to.x - from.x) * done / whole, y: from.y + (to.y - from.y) * done / whole }
}

test "a trip takes longer the further it goes, at a steady pace" {
  trip = Trip(:plant(:lowii), :plant(:ephippiata), 100)
  expect trip.ends_at == 202 and trip.point_at(151) == Point { x: 500, y: 500 }
  expect Trip(:plant(:yours), :plant(:rajah), 100).ends_at == 143
}
