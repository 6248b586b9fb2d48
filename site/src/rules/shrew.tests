import ./accounts

const your_seat = Seat { site: :yours, pitcher: 0 }

fn live_through(edit shrew: Shrew, edit supply: Nectar, from: Int, to: Int) {
  for now in from..=to {
    shrew.digest(now)
    shrew.feed(edit supply)
    shrew.move_on(now, 0)
  }
}

// Pip runs 18 ticks to the east bush and eats for 20. Its meal is at tick 39, and due at 179.
fn seated_pip(at: Int) -> Shrew {
  var pip = Shrew(:pip), supply = Nectar(0, 0)
  live_through(edit pip, edit supply, 1, 40)
  pip.sit(your_seat, at, Gains {})
  pip
}

fn puddle(licks: Int) -> Nectar {
  var supply = Nectar(licks * nectar.lick, 2000)
  while supply.reserve > 0 { supply.ooze(0) }
  supply
}

test "a shrew sleeps until its time, and then goes to eat" {
  var tupai = Shrew(:tupai), supply = Nectar(0, 0)
  live_through(edit tupai, edit supply, 1, 159)
  expect tupai.doing == :asleep
  live_through(edit tupai, edit supply, 160, 160)
  expect tupai.doing is :running(trip) and trip.to is :bush(_)
}

test "a shrew stays while there's nectar, and then for as long as its patience lasts" {
  var pip = seated_pip(50), supply = puddle(10)
  live_through(edit pip, edit supply, 51, 87)
  expect pip.doing.seat() == your_seat and pip.memory.recall(:yours) is none
  live_through(edit pip, edit supply, 88, 88)
  expect pip.doing is :running(trip) and trip.to is :plant(_)
  expect pip.memory.recall(:yours) == 21
}

test "one more lick makes the difference between a dropping in the pitcher and one on the moss" {
  for (licks, paid) in [(11, 0), (12, 1)] {
    var pip = seated_pip(139), supply = puddle(licks)
    live_through(edit pip, edit supply, 140, 185)
    expect pip.gut.droppings.map(dropping => dropping.at) == [179]
    expect pip.paid_to(:yours) == paid
    expect pip.visits.count(visit => pip.paid_during(visit)) == paid
  }
}

test "a shrew that has paid goes back for a berry, or home if it's dusk" {
  for (now, next) in [(ticks.dusk - 1, Place.bush(:west)), (ticks.dusk, Place.nest)] {
    var pip = seated_pip(160), supply = puddle(0)
    live_through(edit pip, edit supply, 161, 180)
    expect pip.next_stop(:plant(:rajah), now, 0) == next
  }
}

test "a shrew that gets no seat moves on, and learns nothing" {
  var pip = Shrew(:pip), supply = puddle(0)
  live_through(edit pip, edit supply, 1, 170)
  expect pip.trips.count(trip => trip.to is :plant(_)) == 2
  expect Site.all.all(site => pip.memory.recall(site) is none)
}

// Pip expects 1.0 drop of this plant, sits down on it at tick 50, and is followed until it leaves.
fn pip_after_visit(site: Site, licks: Int, gains: Gains) -> Shrew {
  var memory = Memory()
  memory.record(site, 5)
  expect memory.recall(site) == 20

  var pip = Shrew(:pip, memory: memory), supply = puddle(licks)
  live_through(edit pip, edit supply, 1, 40)
  pip.sit(Seat { site, pitcher: 0 }, 50, gains)
  for now in 51..400 {
    if pip.visits.is_empty() { live_through(edit pip, edit supply, now, now) }
  }

  pip
}

test "Sweet nectar doubles a lick in the memory, up to five drops, and only at your plant" {
  (site, licks, expected) = each((Site.yours, 30, 40), (Site.yours, 80, 60), (Site.rajah, 30, 25))
  pip = pip_after_visit(site, licks, Gains { growths: [:sweet_nectar] })
  expect pip.memory.recall(site) == expected
  expect accounts.account_of(pip).licks == (if site == :yours { licks } else { 0 })
}

test "with Soft rim, a dry guest leaves you after 2.0 seconds, and a rival still after 1.4" {
  (site, stay) = each((Site.yours, 40), (Site.lowii, 28))
  pip = pip_after_visit(site, 0, Gains { growths: [:soft_rim] })
  expect pip.doing is :running(trip) and trip.starts_at == 50 + stay
}
