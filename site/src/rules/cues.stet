// The things that have just happened to the player's plant, and are worth a sound.
import ./forest { Forest }
import ./milestones
import ./shrew { Shrew }

// A milestone is a new pitcher, or the flower.
pub type Cue = guest | lick | payment | milestone

// Returns the cues of the tick that the forest has just finished.
pub fn of(forest: Forest) -> List<Cue> {
  var cues = forest.shrews.filter_map(shrew => cue_of(shrew, forest))
  caught = forest.caught(:yours)
  before = caught - cues.count(cue => cue == :payment)
  head_start = forest.dawn.gains.head_start(:yours)
  if milestones.reached(head_start, caught) > milestones.reached(head_start, before) {
    cues.push(:milestone)
  }

  cues
}

fn cue_of(shrew: Shrew, forest: Forest) -> Cue? {
  if shrew.gut.droppings.last() is some(dropping) and dropping.at == forest.now {
    return if dropping.is_caught_by(:yours) { :payment } else { none }
  }

  :seated(visit) = shrew.doing else return none
  if visit.seat.site != :yours { return none }
  if visit.since == forest.now { return :guest }

  // A sound for every lick would be a buzz.
  if forest.now % 4 == 0 and forest.supply(:yours).is_wet(visit.seat.pitcher) {
    :lick
  } else {
    none
  }
}
