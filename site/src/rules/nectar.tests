test "oozing moves nectar to one lid, until the reserve runs out" {
  var nectar = Nectar(30, 100)
  for _ in 0..5 { nectar.ooze(2) }
  expect nectar.reserve == 0 and nectar.lids == [0, 0, 30, 0]
}

test "a full lid takes no more, and nor does a full reserve" {
  var nectar = Nectar(100, 20)
  for _ in 0..5 { nectar.ooze(0) }
  expect nectar.reserve == 80 and nectar.lids[0] == 20
  nectar.brew(50)
  expect nectar.reserve == 100 and nectar.brewed == 120
}

test "nectar that's licked up is gone" {
  var nectar = Nectar(14, 100)
  nectar.ooze(1)
  expect not nectar.take_lick(0)
  expect nectar.take_lick(1)
  expect not nectar.take_lick(1)
  expect nectar.reserve == 0 and nectar.lids == [0, 4, 0, 0] and nectar.licked == 10
}
