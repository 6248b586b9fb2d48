// The map of the clearing, which is 1000 units wide and 640 deep.

pub data Point { x: Int, y: Int }

// These are the pitcher plants. The rivals are named after real species from Borneo.
pub table Site | label: Str | x: Int | y: Int {
  yours        | "You"      | 500    | 440
  lowii        | "Lowii"    | 95     | 500
  rajah        | "Rajah"    | 190    | 305
  macrophylla  | "Macro"    | 810    | 305
  ephippiata   | "Ephi"     | 905    | 500
}

pub table Bush | x: Int | y: Int {
  west         | 365    | 262
  east         | 640    | 268
}

pub type Place = plant(Site) | bush(Bush) | nest

// One pitcher of one plant, which has room for one shrew.
pub data Seat { site: Site, pitcher: Pitcher }

pub const most_pitchers = 4

pub type Pitcher = Int where 0 <= it < most_pitchers
pub type Distance = Int where 0 <= it <= 1200

pub fn Place.point(self) -> Point {
  match self {
    :plant(site) => Point { x: site.x, y: site.y }
    :bush(bush) => Point { x: bush.x, y: bush.y }
    :nest => Point { x: 505, y: 222 }
  }
}

pub fn distance(from: Place, to: Place) -> Distance {
  (a, b) = (from.point(), to.point())
  F64(a.x - b.x).hypot(F64(a.y - b.y)).round().to_int_clamped(0, 1200)
}

pub fn nearest_bush(from: Place) -> Bush {
  claim every bush: Bush { distance(from, :bush(result)) <= distance(from, :bush(bush)) }

  if distance(from, :bush(:west)) <= distance(from, :bush(:east)) { :west } else { :east }
}

expect distance(:plant(:lowii), :plant(:ephippiata)) == 810
expect distance(:plant(:yours), :plant(:rajah)) == 338
expect nearest_bush(:plant(:lowii)) == :west and nearest_bush(:plant(:macrophylla)) == :east
