// Counts the rolls that lead to each plant, over one whole cycle of them.
fn choices(memory: Memory, from: Place) -> List<Int> {
  rolls = Site.all.sum(site => memory.tickets(from, site))
  var counts = List.filled(Site.all.size, 0)
  for roll in 0..rolls { counts[Int(memory.choose(from, roll))] += 1 }
  counts
}

test "a shrew that has tried no plant goes by distance alone" {
  // From Lowii, the others are 409, 217, 741 and 810 away, and each has 31,000 / (100 + that).
  expect choices(Memory(), :plant(:lowii)) == [60, 0, 97, 36, 34]
}

test "a generous plant is chosen more, and a mean one less" {
  var memory = Memory()
  memory.record(:yours, 95)
  memory.record(:rajah, 0)

  // It now expects 60 and 18.
  expect choices(memory, :plant(:lowii)) == [129, 0, 75, 36, 34]
}

test "a memory rises faster than it falls, and a feast counts only up to a limit" {
  var memory = Memory()
  memory.record(:yours, 55)
  expect memory.recall(:yours) == 40 and memory.recall(:rajah) is none
  memory.record(:yours, 0)
  expect memory.recall(:yours) == 30
  memory.record(:yours, 5000)
  expect memory.recall(:yours) == 65
}

test "each plant is chosen as often as it has tickets" (visits: List<(Site, u8)>, from: Place) {
  var memory = Memory()
  for (site, licks) in visits { memory.record(site, licks) }
  expect choices(memory, from) == Site.all.map(site => memory.tickets(from, site))
}
