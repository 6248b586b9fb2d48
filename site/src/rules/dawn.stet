// All that a day starts from. A single day, like the first of a season, has only its seed.
import ./cast { Name }
import ./memory { Memory }
import ./places { Site }

// These are in the order of the shrews' names.
pub type Memories = List<Memory> where it.size == Name.all.size

// This is what the plants have gained before today. `caught` is the player's catch.
pub data Gains { caught: Size = 0 }

pub data Dawn {
  seed: Int,
  days_gone: Size = 0,
  memories: Memories = Name.all.map(_ => Memory()),
  gains: Gains = Gains {},
}

// Returns the droppings that count toward a plant's pitchers from earlier days. A rival opens none.
pub fn Gains.head_start(self, site: Site) -> Size {
  if site == :yours { @caught } else { 0 }
}
