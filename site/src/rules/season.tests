import ./nectar
import ./plant
import ./players { Style, catch_in_a_day, play_day, play_from, season_of }

fn your_rate(forest: Forest) -> Int {
  plant.brew_rate(:yours, forest.caught_in_all(:yours), forest.dawn.gains)
}

test "an idle first day is the single day, and the second carries on from it" {
  var season = Season(5, true)
  first = play_from(season.dawn(), :idle)
  expect first.shrews == play_day(5, :idle).shrews
  season.end_day(first)
  expect season.days[0].caught == [4, 11, 9, 6, 6]
  expect season.purse() == 4 and not Growth.all.any(growth => season.can_buy(growth))
  expect Site.all[1..].map(rival => plant.brew_rate(rival, 0, season.gains())) == [5, 2, 1, 2]

  season.begin_day()
  var second = Forest.at(season.dawn())
  expect second.pitcher_count(:yours) == 2 and second.supply(:yours).reserve == 15 * nectar.drop
  expect second.caught(:yours) == 0 and second.caught_in_all(:yours) == 4
  expect second.shrews.map(shrew => shrew.memory) == first.shrews.map(shrew => shrew.memory)
  while second.pitcher_count(:yours) == 2 { second.step(players.presses(second, :frugal)) }
  expect second.caught(:yours) == 2
}

test "a catch of 35 buys Rich sap and Deep well, once each" {
  var season = season_of([35])
  for growth in [Growth.rich_sap, Growth.deep_well] { season.buy(growth) }
  expect season.purse() == 0 and season.caught(:yours) == 35

  second = Forest.at(season.dawn())
  expect second.pitcher_count(:yours) == 4 and second.supply(:yours).reserve == 30 * nectar.drop
  expect your_rate(second) * 20 == nectar.drop * 9 / 10

  catch_in_a_day(edit season, 30)
  expect Growth.all.filter(growth => season.can_buy(growth)) == [:sweet_nectar, :soft_rim]
}

test "a catch of 34 buys only one of them" {
  var season = season_of([34])
  for growth in [Growth.rich_sap, Growth.deep_well] { season.buy(growth) }
  expect season.purse() == 19 and not season.owns(:deep_well)
}

test "giving Rich sap back pays for Soft rim, and only Soft rim works the next day" {
  var season = season_of([35])
  season.buy(:rich_sap)
  expect season.purse() == 20 and not season.can_buy(:soft_rim)
  for _ in 0..2 {
    season.give_back(:rich_sap)
    expect season.purse() == 35 and Growth.all.all(growth => season.can_buy(growth))
  }

  season.buy(:soft_rim)
  expect season.purse() == 5

  second = play_from(season.dawn(), :idle)
  expect your_rate(second) * 20 == nectar.drop * 8 / 10
  visits = second.shrews.flat_map(shrew => shrew.visits.filter(visit => visit.seat.site == :yours))
  expect not visits.is_empty() and visits.all(visit => visit.dry_ticks == 40)
}

test "giving one growth back leaves the other, and the season's catch" {
  var season = season_of([35])
  for growth in [Growth.rich_sap, Growth.deep_well] { season.buy(growth) }
  season.give_back(:deep_well)
  expect season.purse() == 20 and season.owns(:rich_sap) and season.caught(:yours) == 35

  second = Forest.at(season.dawn())
  expect second.pitcher_count(:yours) == 4 and second.supply(:yours).reserve == 15 * nectar.drop
  expect your_rate(second) * 20 == nectar.drop * 9 / 10
}

test "an earlier night's growth is refunded in full, and second thoughts don't swell the save" {
  var season = season_of([26])
  season.buy(:deep_well)
  catch_in_a_day(edit season, 31)
  season.give_back(:deep_well)
  given_back = copy season
  for _ in 0..100 {
    expect season.purse() == 57 and season == given_back
    season.buy(:deep_well)
    expect season.purse() == 37
    season.give_back(:deep_well)
  }

  expect Forest.at(season.dawn()).supply(:yours).reserve == 15 * nectar.drop
}

test "nothing can be given back by day, or after the last day" {
  var season = season_of([35])
  season.buy(:rich_sap)
  for wanted in each([], [26, 26, 26]) { catch_in_a_day(edit season, wanted) }
  season.begin_day()
  before = copy season
  season.give_back(:rich_sap)
  expect season == before and season.owns(:rich_sap)
}

fn day_of(caught: Catches) -> Day {
  Day { caught, memories: Dawn { seed: 0 }.memories, presses: [] }
}

test "the day's best rival grows, or the first of those that tie, whoever leads the season" {
  days = [day_of([30, 20, 1, 1, 1]), day_of([30, 5, 8, 8, 3])]
  season = Season { seed: 0, has_hints: true, days, purchases: [], is_night: true }
  expect season.gains().spurts == [:lowii, :rajah]
  expect day_of([9, 0, 0, 0, 0]).best_rival() == :lowii
  expect day_of([0, 1, 1, 2, 2]).best_rival() == :macrophylla
}

test "120 in all sets seed, whatever was spent, and then the season is over" {
  (last_day, sets_seed) = each((30, true), (29, false))
  var season = Season(5, true)
  for wanted in [26, 31, 33] {
    catch_in_a_day(edit season, wanted)
    for growth in Growth.all { season.buy(growth) }
    expect not season.has_set_seed()
  }

  expect season.purse() == 0
  catch_in_a_day(edit season, last_day)
  season.begin_day()
  expect season.is_finished() and season.has_set_seed() == sets_seed and season.day_number() == 4
  expect season.gains().spurts.size == 3
}

test "nothing can be bought by day, or after the last day" {
  var season = season_of(each([35], [26, 31, 33, 30]))
  season.begin_day()
  expect season.purse() >= 35 and not Growth.all.any(growth => season.can_buy(growth))
}

test "a day counts only once, when it's over, and in its own season" {
  var season = Season(5, true)
  season.end_day(Forest(5))
  season.end_day(play_day(6, :idle))
  expect season.days.is_empty()
  for _ in 0..2 {
    season.end_day(play_day(5, :idle))
    season.end_day(play_day(5, :frugal))
    season.begin_day()
  }

  expect season.days.size == 1 and season.caught(:yours) == 4
}

// Returns the licks that a shrew expects after a visit. It's a model to check memory.stet against,
// so it shares none of that code.
fn expectation(before: Int?, licks: Int, is_doubled: Bool) -> Int {
  (expected, given) = (before else 25, min(if is_doubled { licks * 2 } else { licks }, 100))
  if given > expected { (expected + given) / 2 } else { (expected * 3 + given) / 4 }
}

type Wish = buy(Growth) | give_back(Growth)
type Wishes = List<Wish> where it.size <= 12
type Plans = List<(Style, Wishes)> where it.size == 4

test "a whole season keeps its books, whatever is bought or given back" (seed: Int, plans: Plans) {
  set_time_limit(120s)
  prices = [15, 20, 25, 30]
  var season = Season(seed, true), purse = 0, owned = List<Growth>()
  var expected = List.filled(8, List<Int?>.filled(5, none))
  for days_gone, (style, wishes) in plans {
    season.begin_day()
    day = play_from(season.dawn(), style)
    season.end_day(day)
    for i, shrew in day.shrews {
      expect shrew.gut.meals.size >= 2
      expect shrew.gut.droppings.map(it => it.at) == shrew.gut.meals.map(at => at + shrew.gut.delay)
      for visit in shrew.visits {
        (site, is_yours) = (Int(visit.seat.site), visit.seat.site == :yours)
        expect visit.dry_ticks == (if is_yours and owned.has(:soft_rim) { 40 } else { 28 })
        is_doubled = is_yours and owned.has(:sweet_nectar)
        expected[i][site] = expectation(expected[i][site], visit.licks, is_doubled)
      }

      for site in Site.all { expect shrew.memory.recall(site) == expected[i][Int(site)] }
    }

    purse += day.caught(:yours)
    for wish in wishes {
      match wish {
        :buy(growth) => {
          season.buy(growth)
          if days_gone < 3 and purse >= prices[Int(growth)] and not owned.has(growth) {
            purse -= prices[Int(growth)]
            owned.push(growth)
          }
        }
        :give_back(growth) => {
          season.give_back(growth)
          if days_gone < 3 and owned.has(growth) {
            purse += prices[Int(growth)]
            owned.retain(other => other != growth)
          }
        }
      }

      expect season.purse() == purse
    }

    expect season.purse() == purse and season.gains().growths == owned
  }

  expect season.is_finished()
}
