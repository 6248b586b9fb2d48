// The day that's on the screen, which knows nothing of any season that it's part of.
import router
import ./clock
import ./controls
import ./rules/cues
import ./rules/forest { Forest }
import ./rules/opening
import ./rules/outlook
import ./rules/ticks
import ./sound

// The plant plays by itself in the demonstration, which is what the page opens on.
pub type Phase = demonstration | playing | paused | over

pub var phase = Phase.demonstration
pub var forest = new_demonstration()

// This is fixed when a day or a season starts, so that a record is always set in the mode that was
// played.
pub var has_hints = true

// At nightfall, the player can put the report aside to look around.
pub var shows_report = true

// This is the time in ticks, with the fraction that lets the shrews move smoothly between them.
pub live moment = F64(@forest.now) + clock.fraction

pub live caught = @forest.caught(:yours)

pub live held = if @phase == :demonstration {
  outlook.ready_pitchers(@forest)
} else {
  controls.held_pitchers(@forest)
}

// An address such as "?seed=7" always gives the same day.
pub fn choose_seed() -> Int {
  router.query("seed")?.to_int() else opening.first_good_seed(Random.below(1_000_000))
}

pub fn show(day: Forest, has_hints: Bool) {
  @forest = day
  @has_hints = has_hints
  clock.reset()
  Window.scroll_into_view("top")
  enter(if day.is_over() { :over } else { :playing })
}

pub fn show_demonstration() {
  @forest = new_demonstration()
  @has_hints = true
  enter(:demonstration)
}

// It begins partway through a morning, when there's already something to see.
fn new_demonstration() -> Forest {
  var morning = Forest(4)
  while morning.now < 53 * ticks.per_second { morning.step(outlook.ready_pitchers(morning)) }
  morning
}

// Moves the forest on by a tick. The demonstration is silent, and starts over at nightfall.
pub fn step() {
  @forest.step(@held)
  if @phase == :demonstration {
    if @forest.is_over() { @forest = new_demonstration() }
  } else {
    for cue in cues.of(@forest) { sound.play(cue) }
    if @forest.is_over() { enter(:over) }
  }
}

pub fn toggle_pause() {
  match @phase {
    :playing => enter(:paused)
    :paused => enter(:playing)
    else => return
  }
}

// A key that's let go in another window is never reported, so leaving the window pauses the game.
task watch_focus {
  run while @phase == :playing

  await Window.wait_for(["blur", "visibilitychange"])
  enter(:paused)
}

pub fn look_around() { @shows_report = false }

pub fn see_report() { @shows_report = true }

fn enter(next: Phase) {
  controls.release_all()

  // Another tab may have unmuted the game while it was paused.
  if next == :playing { sound.switch_on() }
  @phase = next
  @shows_report = true
}
