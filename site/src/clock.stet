// Turns the browser's frames, at whatever rate they come, into the forest's even ticks.
import ./rules/ticks

const tick_ms = 1000.0 / F64(ticks.per_second)

// After a stall, the forest catches up by no more than this, so that nobody slips away unseen.
const longest_frame_ms = 250.0

var spare_ms = 0.0

// This is how much of the next tick has gone by.
pub live fraction = @spare_ms / tick_ms

pub fn reset() { @spare_ms = 0.0 }

// Calls `tick` for each tick that's due. If it returns false, that frame gets no more of them.
pub fn run(tick: fn() -> Bool) {
  var last_frame = await Window.next_frame()
  loop {
    frame = await Window.next_frame()
    @spare_ms += min(frame - last_frame, longest_frame_ms)
    last_frame = frame
    while @spare_ms >= tick_ms {
      @spare_ms -= tick_ms
      if not tick() { break }
    }
  }
}
