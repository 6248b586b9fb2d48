// The day that's being played, and the loop that moves it on.
import ./rules/forest { Forest }
import ./rules/ticks

const tick_ms = 1000.0 / F64(ticks.per_second)

// After a stall, the forest catches up by no more than this, so that nobody slips away unseen.
const longest_frame_ms = 250.0

pub var forest = Forest(Random.below(1_000_000))

var spare_ms = 0.0

// This is the time in ticks, with the fraction that lets the shrews move smoothly between them.
pub live moment = F64(@forest.now) + @spare_ms / tick_ms

task run {
  var last_frame = await Window.next_frame()
  loop {
    frame = await Window.next_frame()
    advance(min(frame - last_frame, longest_frame_ms))
    last_frame = frame
  }
}

fn advance(ms: F64) {
  @spare_ms += ms
  while @spare_ms >= tick_ms {
    @spare_ms -= tick_ms
    @forest.step([])
  }
}
