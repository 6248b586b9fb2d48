// The one thing that's most worth telling the player just now.
import ./cast { Name }
import ./forest { Forest }
import ./milestones
import ./nectar
import ./outlook
import ./places { Seat, most_pitchers }
import ./ticks

const news_lasts = 6 * ticks.per_second

pub type Advice =
  | wait_for_a_guest
  | hold(Name)
  | let_go(Name)
  | new_pitcher(number: Int)
  | in_flower
  | out_of_nectar
  | dusk

pub fn of(forest: Forest, has_hints: Bool = true) -> Advice? {
  // What the player is told about the shrews is true.
  claim if result == :dusk { forest.has_had_last_meal() }
  claim if result is some(:hold(name)) { has_guest(forest, name, true) }
  claim if result is some(:let_go(name)) { has_guest(forest, name, false) }

  if news(forest) is some(advice) { return advice }
  if forest.supply(:yours).reserve < nectar.drop { return :out_of_nectar }
  if forest.has_had_last_meal() { return :dusk }
  if has_hints and forest.pitcher_count(:yours) == 1 { lesson(forest) } else { none }
}

spec fn has_guest(forest: Forest, name: Name, is_ready: Bool) -> Bool {
  any shrew in forest.shrews {
    shrew.name == name
      and shrew.doing.seat()?.site == :yours
      and (outlook.of(shrew, forest.now) == :ready) == is_ready
  }
}

fn news(forest: Forest) -> Advice? {
  catches = forest.catch_times(:yours)
  if has_just_reached(catches, milestones.catch_to_flower, forest.now) { return :in_flower }
  head_start = forest.dawn.gains.head_start(:yours)
  for pitcher in reverse 1..most_pitchers {
    if has_just_reached(catches, milestones.catch_to_open(pitcher) - head_start, forest.now) {
      return :new_pitcher(pitcher + 1)
    }
  }

  none
}

fn has_just_reached(catches: [Int], goal: Int, now: Int) -> Bool {
  catches.get(goal - 1) is some(at) and now - at < news_lasts
}

// The player is talked through each guest until the second pitcher opens.
fn lesson(forest: Forest) -> Advice {
  guest = forest.guest(Seat { site: :yours, pitcher: 0 }) else return :wait_for_a_guest
  if outlook.of(guest, forest.now) == :ready { :hold(guest.name) } else { :let_go(guest.name) }
}
