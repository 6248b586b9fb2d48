// Plays a saved season again from its seed. That brings back the forest as it was at nightfall, and
// shows whether the save is one that could have been played.
import json
import ./dawn { Dawn }
import ./forest { Forest }
import ./presses { Press, held_at }
import ./season { Season }

// Returns none for a save that's damaged or impossible.
pub fn read(text: Str) -> Season? {
  saved = try json.try_decode<Season>(text)
  if resume(saved) is none { none } else { saved }
}

// Returns the forest to carry on from, which is at dawn or at nightfall. Returns none unless the
// season's own presses, purchases and refunds lead to just that season.
pub fn resume(saved: Season) -> Forest? {
  // An unfinished day starts again from the very dawn that it would have had without the break.
  claim if result is some(forest) and not saved.is_night {
    forest.now == 0 and forest.dawn == saved.dawn()
  }

  var again = Season(saved.seed, saved.has_hints), last_night: Forest? = none
  for day in saved.days {
    again.begin_day()
    forest = play(again.dawn(), day.presses)
    again.end_day(forest)

    // The refunds come first, since they may have paid for that night's purchases.
    for bought in saved.purchases {
      if bought.given_back_on == again.days.size { again.give_back(bought.growth) }
    }

    for bought in saved.purchases {
      if bought.night == again.days.size { again.buy(bought.growth) }
    }

    last_night = forest
  }

  if not saved.is_night { again.begin_day() }
  if again != saved { return none }
  if saved.is_night { last_night } else { Forest.at(saved.dawn()) }
}

fn play(dawn: Dawn, pressed: [Press]) -> Forest {
  var forest = Forest.at(dawn)
  while not forest.is_over() { forest.step(held_at(pressed, forest.now)) }
  forest
}
