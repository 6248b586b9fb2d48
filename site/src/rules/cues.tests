import ./players

test "there's one cue for each guest, each payment and each thing that grows" {
  var forest = Forest(5), heard = List<Cue>()
  while not forest.is_over() {
    forest.step(players.presses(forest, :frugal))
    heard.extend(of(forest))
  }

  visits = forest.shrews.flat_map(shrew => shrew.visits).count(visit => visit.seat.site == :yours)
  expect heard.count(cue => cue == :guest) == visits
  expect heard.count(cue => cue == :payment) == forest.earned(:yours)
  expect heard.count(cue => cue == :growth) == 4 and heard.has(:lick)
}
