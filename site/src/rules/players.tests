// Some ways to play, for tests to try.
import ./dawn { Dawn }
import ./forest { Forest }
import ./places { Seat }

pub type Style = idle | never_lets_go | feeds_everyone | choosy | frugal

pub fn presses(forest: Forest, style: Style) -> List<Int> {
  [0, 1, 2, 3].filter(pitcher => wants_to_ooze(forest, style, pitcher))
}

fn wants_to_ooze(forest: Forest, style: Style, pitcher: Int) -> Bool {
  guest = forest.guest(Seat { site: :yours, pitcher }) else return style == :never_lets_go
  :seated(visit) = guest.doing else return false
  left = guest.gut.time_left(forest.now) else 1000
  match style {
    :idle => false
    :never_lets_go | :feeds_everyone => true
    :choosy => left <= 100
    :frugal => left <= 130
      and left >= visit.patience() - visit.dry_ticks
      and not forest.supply(:yours).is_wet(pitcher)
  }
}

pub fn play_day(seed: Int, style: Style) -> Forest { play_from(Dawn { seed }, style) }

pub fn play_from(dawn: Dawn, style: Style) -> Forest {
  var forest = Forest.at(dawn)
  while not forest.is_over() { forest.step(presses(forest, style)) }
  forest
}
