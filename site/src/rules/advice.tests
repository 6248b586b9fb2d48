import ./dawn { Dawn, Gains }
import ./players { Style }

// Returns each piece of advice in a day, with the number of droppings caught when it first showed.
fn advice_in_day(style: Style, caught: Size = 0) -> List<(Advice, Int)> {
  var forest = Forest.at(Dawn { seed: 5, gains: Gains { caught } })
  var given = List<(Advice, Int)>(), last: Advice? = none
  while not forest.is_over() {
    latest = of(forest)
    if latest != last and latest is some(advice) { given.push((advice, forest.caught(:yours))) }
    last = latest
    forest.step(players.presses(forest, style))
  }

  given
}

test "each new pitcher is announced once, as it's earned, and so is the flower" {
  announced = advice_in_day(:frugal).filter(((advice, _)) => advice is :new_pitcher(_) | :in_flower)
  expect announced
    == [(:new_pitcher(2), 2), (:new_pitcher(3), 6), (:new_pitcher(4), 12), (:in_flower, 24)]
}

test "on a later day, pitchers are announced by the season's catch and the flower by the day's" {
  given = advice_in_day(:frugal, caught: 4)
  expect given.filter(((advice, _)) => advice is :new_pitcher(_) | :in_flower)
    == [(:new_pitcher(3), 2), (:new_pitcher(4), 8), (:in_flower, 24)]
  expect not given.any(((advice, _)) => advice is :hold(_) | :let_go(_) | :wait_for_a_guest)
}

test "the lessons stop at the second pitcher" {
  lessons = advice_in_day(:frugal).filter(((advice, _)) => advice is :hold(_) | :let_go(_))
  expect lessons.size > 2 and lessons.all(((_, caught)) => caught < 2)
}

test "only a plant that spends is told that it's out of nectar" {
  expect advice_in_day(:never_lets_go).any(((advice, _)) => advice == :out_of_nectar)
  expect not advice_in_day(:idle).any(((advice, _)) => advice == :out_of_nectar)
  expect advice_in_day(:idle).any(((advice, _)) => advice == :dusk)
}

test "nobody eats after the coach has said that nobody will" {
  var forest = Forest(5)
  while of(forest) != :dusk and not forest.is_over() { forest.step([]) }
  expect not forest.is_over()

  meals = forest.shrews.map(shrew => shrew.gut.meals.size)
  while not forest.is_over() { forest.step([]) }
  expect forest.shrews.map(shrew => shrew.gut.meals.size) == meals
}
