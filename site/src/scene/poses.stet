// Where things are drawn. The rules know only the flat map, and this adds depth and height.
import ../rules/places { Place, Point, Seat }

// `facing` is 1.0 for right and -1.0 for left.
pub data Pose { x: F64, y: F64, scale: F64, facing: F64 = 1.0 }

// This is how far a pitcher's mouth is above its base, at full scale.
const pitcher_height = 100.0

pub fn on_ground(point: Point) -> Pose {
  Pose { x: F64(point.x), y: F64(point.y), scale: 0.58 + F64(point.y - 220) / 900.0 }
}

// Returns the middle of a pitcher's mouth. The player's hang in a row, in the order of their
// buttons.
pub fn of_seat(seat: Seat) -> Pose {
  if seat.site == :yours {
    is_outer = seat.pitcher == 0 or seat.pitcher == 3
    y = if is_outer { 528.0 } else { 542.0 }
    return Pose { x: 300.0 + 132.0 * F64(seat.pitcher), y, scale: 1.0 }
  }

  base = on_ground(Place.plant(seat.site).point())
  scale = base.scale * 0.92
  facing = if base.x < 500.0 { 1.0 } else { -1.0 }
  Pose { x: base.x, y: base.y - pitcher_height * scale, scale, facing }
}
