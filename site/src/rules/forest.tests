import ./dawn { Gains }
import ./growth { Growth }
import ./milestones
import ./nectar
import ./players { Style, play_day }
import ./ticks

fn eight_days(style: Style) -> List<Forest> { List.filled_by(8, seed => play_day(seed, style)) }

fn average_catch(style: Style) -> Int { eight_days(style).sum(day => day.caught(:yours)) / 8 }

fn visits_to_you(style: Style) -> Int {
  shrews = eight_days(style).flat_map(day => day.shrews)
  shrews.sum(shrew => shrew.visits.count(visit => visit.seat.site == :yours))
}

test "a whole day keeps its books" {
  day = play_day(each(1, 2), each(Style.all))
  for shrew in day.shrews {
    expect shrew.gut.meals.size >= 2
    delay = Int(shrew.name.delay_seconds) * 20
    expect shrew.gut.droppings.map(dropping => dropping.at) == shrew.gut.meals.map(at => at + delay)
  }

  visits = day.shrews.flat_map(shrew => shrew.visits)
  for site in Site.all {
    here = visits.filter(visit => visit.seat.site == site)
    expect day.supply(site).licked == here.sum(visit => visit.licks) * nectar.lick
    expect here.all(visit => visit.seat.pitcher < day.pitcher_count(site))
  }
}

test "a plant earns just the droppings that fall while a shrew is on it" {
  var forest = Forest(3), seen = List.filled(Site.all.size, 0)
  while not forest.is_over() {
    for shrew in forest.shrews {
      if shrew.gut.time_left(forest.now) == 1 and shrew.doing is :seated(visit) {
        seen[Int(visit.seat.site)] += 1
      }
    }

    forest.step(players.presses(forest, :choosy))
  }

  expect Site.all.map(site => forest.caught(site)) == seen and seen.all(count => count > 0)
}

test "nectar on your lid changes nothing for a shrew until one has sat there" (seed: u8) {
  var dry = Forest(seed), wet = Forest(seed)
  while dry.guest(Seat { site: :yours, pitcher: 0 }) is none {
    dry.step([])
    wet.step([0])
    expect dry.shrews == wet.shrews
  }
}

// Runs on with these pitchers held, and with none, until a shrew sits on the player's plant.
fn expect_unnoticed(forest: Forest, held: [Int]) {
  var dry = copy forest, wet = copy forest
  while not has_guest(dry) and not dry.is_over() {
    dry.step([])
    wet.step(held)
    expect dry.shrews == wet.shrews
  }
}

fn has_guest(forest: Forest) -> Bool {
  forest.shrews.any(shrew => shrew.doing.seat()?.site == :yours)
}

test "nectar on any of your lids goes unnoticed between guests, all day" {
  held = each([0], [1], [2], [3])
  var forest = Forest(5), gaps_when_grown = 0
  while not forest.is_over() {
    had_guest = has_guest(forest)
    forest.step(players.presses(forest, :frugal))
    if had_guest and not has_guest(forest) {
      expect_unnoticed(forest, held)
      if forest.pitcher_count(:yours) == 4 { gaps_when_grown += 1 }
    }
  }

  expect gaps_when_grown >= 5
}

test "on a grown plant, each pitcher wets its own lid and no other" {
  var forest = Forest(5)
  while forest.pitcher_count(:yours) < 4 { forest.step(players.presses(forest, :frugal)) }
  while has_guest(forest) or forest.supply(:yours).reserve < nectar.drop { forest.step([]) }

  pitcher = each(0..4)
  var expected = copy forest.supply(:yours).lids
  expected[pitcher] += 14
  forest.step([pitcher])
  expect forest.supply(:yours).lids == expected
}

test "a pitcher opens at the very dropping that pays for it" {
  var forest = Forest(5), opened_at = List<Int>()
  while not forest.is_over() {
    before = forest.pitcher_count(:yours)
    forest.step(players.presses(forest, :frugal))
    if forest.pitcher_count(:yours) > before { opened_at.push(forest.caught(:yours)) }
    for pitcher in forest.pitcher_count(:yours)..4 {
      expect forest.guest(Seat { site: :yours, pitcher }) is none
    }
  }

  expect opened_at == [2, 6, 12]
}

// A player keeps to one habit for a while, and may hold any buttons at all.
type Habit = plays(Style) | holds(List<Int>)
type Habits = List<Habit> where 1 <= it.size <= 12

test "whatever is pressed, every shrew eats and the day ends" (seed: Int, habits: Habits) {
  set_time_limit(120s)
  var forest = Forest(seed)
  while not forest.is_over() {
    expect forest.now < 5 * 60 * ticks.per_second
    match habits[forest.now / (15 * ticks.per_second) % habits.size] {
      :plays(style) => forest.step(players.presses(forest, style))
      :holds(held) => forest.step(held)
    }
  }

  expect forest.now > ticks.dusk and forest.shrews.all(shrew => shrew.gut.meals.size >= 2)
}

test "the fastest brewer can't keep its last guest for ever" {
  var forest = Forest(5)
  while forest.now < 130 * ticks.per_second { forest.step(players.presses(forest, :frugal)) }
  while forest.now < ticks.dusk or not has_guest(forest) { forest.step([]) }
  expect forest.pitcher_count(:yours) == 4 and forest.supply(:yours).reserve == 15 * nectar.drop

  // A full reserve lasts for 75 seconds, if it loses 10 and gains 8 at each tick.
  while not forest.is_over() {
    expect forest.now < ticks.dusk + 120 * ticks.per_second
    forest.step([0])
  }

  expect forest.now > ticks.dusk + 70 * ticks.per_second
}

test "the day ends even when you and a rival have grown all that you can" {
  gains = Gains { caught: 90, growths: Growth.all, spurts: [:lowii, :lowii, :lowii] }
  var forest = Forest.at(Dawn { seed: 5, days_gone: 3, gains })
  while forest.now < ticks.dusk or not has_guest(forest) { forest.step([]) }
  expect forest.supply(:yours).reserve == 30 * nectar.drop

  // A full well lasts for 300 seconds, if it loses 10 and gains 9 at each tick.
  while not forest.is_over() {
    expect forest.now < ticks.dusk + 360 * ticks.per_second
    forest.step([0])
  }

  expect forest.now > ticks.dusk + 300 * ticks.per_second
}

test "a pitcher that hasn't grown can't ooze" {
  var forest = Forest(1)
  forest.step([0, 1, 2, 3, 9])
  expect forest.supply(:yours).lids == [14, 0, 0, 0]
}

test "it pays to be choosy, and only a choosy plant flowers" {
  expect average_catch(:idle) < milestones.catch_to_flower / 4
  frugal_catch = average_catch(:frugal)
  expect frugal_catch >= milestones.catch_to_flower
  for style in [Style.never_lets_go, Style.feeds_everyone] {
    expect average_catch(style) * 2 < frugal_catch
    expect eight_days(style).all(day => day.caught(:yours) < milestones.catch_to_flower)
  }
}

test "the shrews come at least a third more often to a generous plant" {
  expect visits_to_you(:choosy) * 3 > visits_to_you(:idle) * 4
}

test "shrews that wake up fond of you call more often than those that wake up snubbed" {
  calls = [Style.choosy, Style.idle].map(yesterday => {
    eight_days(yesterday).sum(day => {
      memories = day.shrews.map(shrew => shrew.memory)
      next = players.play_from(Dawn { ..day.dawn, days_gone: 1, memories }, :idle)
      next.shrews.sum(shrew => shrew.trips.count(trip => trip.to == :plant(:yours)))
    })
  })

  expect calls[0] * 3 > calls[1] * 4
}
