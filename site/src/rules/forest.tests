import ./growth
import ./nectar
import ./players { Style, play_day }

fn eight_days(style: Style) -> List<Forest> { List.filled_by(8, seed => play_day(seed, style)) }

fn average_catch(style: Style) -> Int { eight_days(style).sum(day => day.earned(:yours)) / 8 }

fn visits_to_you(style: Style) -> Int {
  shrews = eight_days(style).flat_map(day => day.shrews)
  shrews.sum(shrew => shrew.visits.count(visit => visit.seat.site == :yours))
}

test "a whole day keeps its books" {
  day = play_day(each(1, 2), each(Style.all))
  for shrew in day.shrews {
    expect shrew.gut.meals.size >= 2
    delay = Int(shrew.name.delay_seconds) * 20
    expect shrew.gut.droppings.map(dropping => dropping.at) == shrew.gut.meals.map(at => at + delay)
  }

  visits = day.shrews.flat_map(shrew => shrew.visits)
  for site in Site.all {
    here = visits.filter(visit => visit.seat.site == site)
    expect day.supply(site).licked == here.sum(visit => visit.licks) * nectar.lick
    expect here.all(visit => visit.seat.pitcher < day.pitcher_count(site))
  }
}

test "a plant earns just the droppings that fall while a shrew is on it" {
  var forest = Forest(3), seen = List.filled(Site.all.size, 0)
  while not forest.is_over() {
    for shrew in forest.shrews {
      if shrew.gut.time_left(forest.now) == 1 and shrew.doing is :seated(visit) {
        seen[Int(visit.seat.site)] += 1
      }
    }

    forest.step(players.presses(forest, :choosy))
  }

  expect Site.all.map(site => forest.earned(site)) == seen and seen.all(count => count > 0)
}

test "nectar on your lid changes nothing for a shrew until one has sat there" (seed: u8) {
  var dry = Forest(seed), wet = Forest(seed)
  while dry.guest(Seat { site: :yours, pitcher: 0 }) is none {
    dry.step([])
    wet.step([0])
    expect dry.shrews == wet.shrews
  }
}

test "a pitcher that hasn't grown can't ooze" {
  var forest = Forest(1)
  forest.step([0, 1, 2, 3, 9])
  expect forest.supply(:yours).lids == [14, 0, 0, 0]
}

test "it pays to be choosy, and only a choosy plant flowers" {
  expect average_catch(:idle) < growth.flower_price / 4
  frugal_catch = average_catch(:frugal)
  expect frugal_catch >= growth.flower_price
  for style in [Style.never_lets_go, Style.feeds_everyone] {
    expect average_catch(style) * 2 < frugal_catch
    expect eight_days(style).all(day => day.earned(:yours) < growth.flower_price)
  }
}

test "the shrews come at least a third more often to a generous plant" {
  expect visits_to_you(:choosy) * 3 > visits_to_you(:idle) * 4
}
