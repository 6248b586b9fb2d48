// Which of the player's pitchers are meant by the keys and fingers that are down.
import ./forest { Forest }
import ./laws
import ./places { Pitcher, Seat }

pub type Target = one(Pitcher) | every_guest

pub fn pitchers(targets: [Target], forest: Forest) -> List<Int> {
  claim every pitcher: Pitcher {
    result.has(pitcher)
      == (targets.has(:one(pitcher))
        or (targets.has(:every_guest) and is_fed_by_space(pitcher, forest)))
  }

  targets.flat_map(target => pitchers_of(target, forest))
}

// With no guests, Space wets the first pitcher, which is where the next shrew will sit.
spec fn is_fed_by_space(pitcher: Pitcher, forest: Forest) -> Bool {
  has_guests = any shrew in forest.shrews { shrew.doing.seat()?.site == :yours }
  if has_guests {
    laws.is_taken(forest.shrews, Seat { site: :yours, pitcher })
  } else {
    pitcher == 0
  }
}

fn pitchers_of(target: Target, forest: Forest) -> List<Int> {
  claim every pitcher: Pitcher {
    result.has(pitcher)
      == (target == :one(pitcher) or (target == :every_guest and is_fed_by_space(pitcher, forest)))
  }

  if target is :one(pitcher) { return [pitcher] }
  var taken = List<Int>()
  for pitcher in 0..places.most_pitchers {
    if forest.guest(Seat { site: :yours, pitcher }) is not none { taken.push(pitcher) }
  }

  if taken.is_empty() { [0] } else { taken }
}
