// Which paths the shrews have been using lately.
import ./places { Point }
import ./ticks
import ./trip { Trip }

const lately = 40 * ticks.per_second

// A path is the same one in both directions, so its western end always comes first.
pub data Track { west: Point, east: Point }

// Counts the recent trips along each path that has had any.
pub fn traffic(trips: [Trip], now: Int) -> Map<Track, Int> {
  var counts = Map<Track, Int>()
  for trip in trips {
    if now - trip.ends_at < lately { counts.get_or_insert(track_of(trip), 0) += 1 }
  }

  counts
}

fn track_of(trip: Trip) -> Track {
  (from, to) = (trip.from.point(), trip.to.point())
  if from.x < to.x { Track { west: from, east: to } } else { Track { west: to, east: from } }
}

test "trips are counted in both directions, until they're old" {
  there = Trip(:plant(:yours), :plant(:rajah), 0)
  back = Trip(:plant(:rajah), :plant(:yours), 100)
  track = Track { west: Point { x: 190, y: 305 }, east: Point { x: 500, y: 440 } }
  expect traffic([there, back], 842) == Map.of([2], count => (track, count))
  expect traffic([there, back], 843).get(track) == 1
  expect traffic([there, back], 943).is_empty()
}
