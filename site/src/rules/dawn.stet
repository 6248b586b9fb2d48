// All that a day starts from. A single day, like the first of a season, has only its seed.
import ./cast { Name }
import ./growth { Growth }
import ./memory { Memory }
import ./places { Site }

// These are in the order of the shrews' names.
pub type Memories = List<Memory> where it.size == Name.all.size

// One rival has a spurt on each of a season's three nights.
pub type Spurts = List<Site> where it.size <= 3

// This is what the plants have gained before today. `caught` and `growths` are the player's.
pub data Gains { caught: Size = 0, growths: List<Growth> = [], spurts: Spurts = [] }

pub data Dawn {
  seed: Int,
  days_gone: Size = 0,
  memories: Memories = Name.all.map(_ => Memory()),
  gains: Gains = Gains {},
}

// Returns the droppings that count toward a plant's pitchers from earlier days. A rival opens none.
pub fn Gains.head_start(self, site: Site) -> Size {
  if site == :yours { @caught } else { 0 }
}

// No rival ever has one of the player's growths.
pub fn Gains.has(self, site: Site, growth: Growth) -> Bool {
  site == :yours and @growths.has(growth)
}

pub fn Gains.spurts_of(self, site: Site) -> Size { @spurts.count(grown => grown == site) }
