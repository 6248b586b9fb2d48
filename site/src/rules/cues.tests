import ./dawn { Dawn, Gains }
import ./players

test "there's one cue for each guest, each payment and each thing that grows" {
  var forest = Forest(5), heard = List<Cue>()
  while not forest.is_over() {
    forest.step(players.presses(forest, :frugal))
    heard.extend(of(forest))
  }

  visits = forest.shrews.flat_map(shrew => shrew.visits).count(visit => visit.seat.site == :yours)
  expect heard.count(cue => cue == :guest) == visits
  expect heard.count(cue => cue == :payment) == forest.caught(:yours)
  expect heard.count(cue => cue == :milestone) == 4 and heard.has(:lick)
}

test "on a later day, only what grows that day has a cue" {
  var forest = Forest.at(Dawn { seed: 5, gains: Gains { caught: 4 } }), grew_at = List<Int>()
  while not forest.is_over() {
    forest.step(players.presses(forest, :frugal))
    if of(forest).has(:milestone) { grew_at.push(forest.caught(:yours)) }
  }

  expect grew_at == [2, 8, 24]
}
