// Where things are drawn. The rules know only the flat map, and this adds depth and height.
import math { pi }
import ../rules/cast { Name }
import ../rules/places { Place, Point, Seat }
import ../rules/shrew { Shrew }
import ../rules/trip { Trip }
import ./daylight { mix }

// `facing` is 1.0 for right and -1.0 for left.
pub data Pose { x: F64, y: F64, scale: F64, facing: F64 = 1.0 }

// This is how far a pitcher's mouth is above its base, at full scale.
const pitcher_height = 100.0

const hop_ticks = 7.0

pub fn on_ground(point: Point) -> Pose {
  Pose { x: F64(point.x), y: F64(point.y), scale: 0.58 + F64(point.y - 220) / 900.0 }
}

// Returns the middle of a pitcher's mouth. The player's hang in a row, in the order of their
// buttons.
pub fn of_seat(seat: Seat) -> Pose {
  if seat.site == :yours {
    is_outer = seat.pitcher == 0 or seat.pitcher == 3
    y = if is_outer { 528.0 } else { 542.0 }
    return Pose { x: 300.0 + 132.0 * F64(seat.pitcher), y, scale: 1.0 }
  }

  base = on_ground(Place.plant(seat.site).point())
  scale = base.scale * 0.92
  facing = if base.x < 500.0 { 1.0 } else { -1.0 }
  Pose { x: base.x, y: base.y - pitcher_height * scale, scale, facing }
}

// `moment` is the time in ticks. Returns none for a shrew that's in the nest.
pub fn of_shrew(shrew: Shrew, moment: F64) -> Pose? {
  match shrew.doing {
    :asleep | :home => none
    :running(trip) => on_trip(shrew.name, trip, moment)
    :eating(bush, _) => beside(shrew.name, :bush(bush))
    :waiting(site, _) => beside(shrew.name, :plant(site))
    :seated(visit) => {
      foot = beside(shrew.name, :plant(visit.seat.site))
      hop(foot, of_seat(visit.seat), moment - F64(visit.since))
    }
  }
}

// Each shrew has its own spot at a place, so that two who are there together can both be seen.
fn beside(name: Name, place: Place) -> Pose {
  middle = on_ground(place.point())
  if place == :nest { return middle }
  offset = (F64(Int(name) * 3 % 8) - 3.5) * 13.0
  Pose { ..middle, x: middle.x + offset, facing: -offset.sign() }
}

fn on_trip(name: Name, trip: Trip, moment: F64) -> Pose {
  (from, to) = (beside(name, trip.from), beside(name, trip.to))
  elapsed = moment - F64(trip.starts_at)
  part = min(elapsed / F64(trip.ends_at - trip.starts_at), 1.0)
  running = Pose { ..between(from, to, part), facing: if to.x < from.x { -1.0 } else { 1.0 } }
  if trip.seat is some(seat) { hop(of_seat(seat), running, elapsed) } else { running }
}

fn hop(from: Pose, to: Pose, elapsed: F64) -> Pose {
  if elapsed >= hop_ticks { return to }
  part = elapsed / hop_ticks
  level = between(from, to, part)
  Pose { ..level, y: level.y - 34.0 * (pi * part).sin() }
}

fn between(from: Pose, to: Pose, part: F64) -> Pose {
  (x, y) = (mix(from.x, to.x, part), mix(from.y, to.y, part))
  Pose { x, y, scale: mix(from.scale, to.scale, part), facing: to.facing }
}
