// Some ways to play, for tests to try.
import ./dawn { Dawn }
import ./forest { Forest }
import ./growth { Growth }
import ./places { Seat }
import ./season { Season }

pub type Style = idle | never_lets_go | feeds_everyone | choosy | frugal

pub fn presses(forest: Forest, style: Style) -> List<Int> {
  [0, 1, 2, 3].filter(pitcher => wants_to_ooze(forest, style, pitcher))
}

fn wants_to_ooze(forest: Forest, style: Style, pitcher: Int) -> Bool {
  guest = forest.guest(Seat { site: :yours, pitcher }) else return style == :never_lets_go
  :seated(visit) = guest.doing else return false
  left = guest.gut.time_left(forest.now) else 1000
  match style {
    :idle => false
    :never_lets_go | :feeds_everyone => true
    :choosy => left <= 100
    :frugal => left <= 130
      and left >= visit.patience() - visit.dry_ticks
      and not forest.supply(:yours).is_wet(pitcher)
  }
}

pub fn play_day(seed: Int, style: Style) -> Forest { play_from(Dawn { seed }, style) }

pub fn play_from(dawn: Dawn, style: Style) -> Forest {
  var forest = Forest.at(dawn)
  while not forest.is_over() { forest.step(presses(forest, style)) }
  forest
}

// Plays well but for a lapse, and lets go near the end, in whichever way brings just this catch.
fn play_to_catch(dawn: Dawn, wanted: Int) -> Forest {
  for lapse in 0..30 {
    var forest = Forest.at(dawn)
    while not forest.is_over() {
      is_resting = forest.now / 100 == lapse or forest.caught(:yours) >= wanted - lapse % 4
      forest.step(presses(forest, if is_resting { :idle } else { :frugal }))
    }

    if forest.caught(:yours) == wanted { return forest }
  }

  panic("this day can't be made to bring {wanted}")
}

// Plays the season's next day, to just this catch.
pub fn catch_in_a_day(edit season: Season, wanted: Int) {
  season.begin_day()
  season.end_day(play_to_catch(season.dawn(), wanted))
}

// Returns a season at the nightfall of the last of these days, with nothing bought.
pub fn season_of(catches: [Int], seed: Int = 5) -> Season {
  var season = Season(seed, true)
  for wanted in catches { catch_in_a_day(edit season, wanted) }
  season
}

// Returns a season at its first nightfall, after a day on which nobody oozed.
pub fn idle_night() -> Season {
  var season = Season(5, true)
  season.end_day(play_day(5, :idle))
  season
}

// Plays the season's next days well. After each, it buys what it can of `wanted`, in that order.
pub fn play_well(edit season: Season, days: Int, wanted: [Growth]) {
  for _ in 0..days {
    season.begin_day()
    season.end_day(play_from(season.dawn(), :frugal))
    for growth in wanted { season.buy(growth) }
  }
}
