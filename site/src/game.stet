// The day that's being played, and the loop that moves it on.
import router
import ./controls
import ./rules/forest { Forest }
import ./rules/ticks

const tick_ms = 1000.0 / F64(ticks.per_second)

// After a stall, the forest catches up by no more than this, so that nobody slips away unseen.
const longest_frame_ms = 250.0

pub var forest = Forest(pick_seed())

var spare_ms = 0.0

// This is the time in ticks, with the fraction that lets the shrews move smoothly between them.
pub live moment = F64(@forest.now) + @spare_ms / tick_ms

pub live held = controls.held_pitchers(@forest)

// An address such as "?seed=7" always gives the same day.
fn pick_seed() -> Int { router.query("seed")?.to_int() else Random.below(1_000_000) }

// A key that's let go in another window is never reported.
task watch_focus {
  loop {
    await Window.wait_for(["blur"])
    controls.release_all()
  }
}

task run {
  var last_frame = await Window.next_frame()
  loop {
    frame = await Window.next_frame()
    advance(min(frame - last_frame, longest_frame_ms))
    last_frame = frame
  }
}

fn advance(ms: F64) {
  @spare_ms += ms
  while @spare_ms >= tick_ms {
    @spare_ms -= tick_ms
    @forest.step(@held)
  }
}
