const moss = Landing.ground(Point { x: 1, y: 2 })

test "each meal drops once, after the delay" {
  var gut = Gut(30)
  for now in 0..200 {
    gut.digest(now, moss)
    if now == 5 or now == 100 { gut.eat(now) }
  }

  expect gut.droppings.map(dropping => dropping.at) == [35, 130]
  expect gut.is_empty()
}

test "the time since a meal runs on after its dropping" {
  var gut = Gut(30)
  expect gut.since_meal(5) is none and gut.time_left(5) is none
  gut.eat(5)
  expect gut.since_meal(15) == 10 and gut.time_left(15) == 20
  gut.digest(35, moss)
  expect gut.since_meal(40) == 35 and gut.time_left(40) is none
}

test "a dropping counts only for the plant that it lands in" {
  caught = Dropping { at: 0, landing: :pitcher(Seat { site: :rajah, pitcher: 0 }) }
  expect Site.all.filter(site => caught.is_caught_by(site)) == [Site.rajah]
  expect not Site.all.any(site => Dropping { at: 0, landing: moss }.is_caught_by(site))
}
