import ./growth { Growth }
import ./places { Site }
import ./players { Style, play_from, season_of }

// Each of these is given back if it's owned, and otherwise bought.
type Wishes = List<Growth> where it.size <= 8
type Plans = List<(Style, Wishes)> where it.size <= 4

test "a season comes back as it was, at a dawn or on a night" (
  seed: Int,
  plans: Plans,
  has_hints: Bool,
  is_day: Bool,
) {
  set_time_limit(120s)
  var season = Season(seed, has_hints), forest = Forest(seed)
  for (style, wishes) in plans {
    season.begin_day()
    forest = play_from(season.dawn(), style)
    season.end_day(forest)
    for wish in wishes {
      if season.owns(wish) { season.give_back(wish) } else { season.buy(wish) }
    }
  }

  if is_day and not season.is_finished() {
    season.begin_day()
    forest = Forest.at(season.dawn())
  }

  loaded = read(json.encode(season)) else panic("a season that was played can be read")
  resumed = resume(loaded) else panic("a season that was read can be resumed")
  expect loaded == season and resumed.dawn == forest.dawn
  expect resumed.now == forest.now and resumed.shrews == forest.shrews
  expect Site.all.all(site => resumed.supply(site) == forest.supply(site))
}

// Soft rim works on day 2, and its refund then helps to pay for two others.
fn season_with_a_refund() -> Season {
  var season = season_of([35])
  season.buy(:soft_rim)
  players.catch_in_a_day(edit season, 26)
  season.give_back(:soft_rim)
  for growth in [Growth.sweet_nectar, Growth.deep_well] { season.buy(growth) }
  season
}

test "a growth that's been given back still works on the days that it was owned" {
  var season = season_with_a_refund()
  expect season.purse() == 16 and read(json.encode(season)) == season
  expect resume(season)?.dawn.gains.growths == [Growth.soft_rim]

  players.catch_in_a_day(edit season, 26)
  season.give_back(:deep_well)
  for growth in [Growth.soft_rim, Growth.deep_well] { season.buy(growth) }
  expect season.purse() == 12 and read(json.encode(season)) == season
  expect resume(season)?.dawn.gains.growths == [Growth.sweet_nectar, Growth.deep_well]
}

test "a save with a refund that couldn't have been made is refused" {
  text = json.encode(season_with_a_refund())
  rim = `{"growth":"soft_rim","night":1,"given_back_on":2},`
  forged = each(
    "",
    rim + rim,
    `{"growth":"soft_rim","night":1},`,
    `{"growth":"soft_rim","night":1,"given_back_on":0},`,
    `{"growth":"soft_rim","night":1,"given_back_on":1},`,
    `{"growth":"soft_rim","night":1,"given_back_on":3},`,
    `{"growth":"soft_rim","night":2,"given_back_on":2},`,
    rim + `{"growth":"rich_sap","night":1,"given_back_on":2},`,
  )
  expect text.contains(rim) and read(text.replace(rim, forged)) is none
}

const older_save: [u8] = embed "before_giving_back.json"

test "a season that was saved before growths could be given back still opens" {
  var season = read(older_save.utf8_lossy()) else panic("an older save can be read")
  expect season.day_number() == 3 and season.gains().growths == [:rich_sap]
  season.give_back(:rich_sap)
  expect season.purse() == season.caught(:yours) and read(json.encode(season)) == season
}

test "the largest and the smallest seeds are saved exactly" {
  season = Season(each(Int.max_value(), -Int.max_value() - 1), true)
  expect read(json.encode(season)) == season
}

test "a save that's cut off anywhere is refused" {
  text = json.encode(season_of([4]))
  for size in 0..text.size { expect read(text.first_bytes(size)) is none }
}

test "a save that no play could have led to is refused" {
  var season = season_of([26, 31])
  season.buy(:soft_rim)
  text = json.encode(season)
  rim = `{"growth":"soft_rim","night":2}`
  (was, now) = each(
    (rim, `{"growth":"soft_rim","night":1}`),
    (rim, `{"growth":"soft_rim","night":3}`),
    (rim, `{"growth":"soft_rim","night":0}`),
    (rim, `{"growth":"wings","night":2}`),
    (rim, `{"growth":"rich_sap","night":1},{"growth":"rich_sap","night":2}`),
    (rim, `{"growth":"deep_well","night":2},{"growth":"sweet_nectar","night":2},` + rim),
    (`"caught":[26,`, `"caught":[27,`),
    (`"caught":[26,`, `"caught":[-26,`),
    (`"caught":[26,`, `"caught":[72057594037927936,`),
    (`"caught":[26,`, `"caught":[`),
    (`["yours",`, `["yours",1`),
    (`"held":[0]`, `"held":[4]`),
    (`"held":[0]`, `"held":[]`),
    (`"at":`, `"at":-`),
    (`"seed":5`, `"seed":6`),
  )
  expect read(text) == season and text.contains(was)
  expect read(text.replace(was, now)) is none
}

test "a night before any day is refused, and so is a dawn after the last" {
  expect read(json.encode(Season(5, true)).replace(`"is_night":false`, `"is_night":true`)) is none
  finished = json.encode(season_of([26, 31, 33, 30]))
  expect read(finished.replace(`"is_night":true`, `"is_night":false`)) is none
}
