// The day that's being played, the season that it may be part of, and the loop that moves it on.
import router
import ./controls
import ./rules/cues
import ./rules/forest { Forest }
import ./rules/growth { Growth }
import ./rules/nightfall { Nightfall }
import ./rules/opening
import ./rules/outlook
import ./rules/replay
import ./rules/season { Season }
import ./rules/ticks
import ./saved/bests
import ./saved/season_save
import ./saved/settings
import ./sound

const tick_ms = 1000.0 / F64(ticks.per_second)

// After a stall, the forest catches up by no more than this, so that nobody slips away unseen.
const longest_frame_ms = 250.0

// The plant plays by itself in the demonstration, which is what the page opens on.
pub type Phase = demonstration | playing | paused | over

pub var phase = Phase.demonstration
pub var forest = new_demonstration()

// At nightfall, the player can put the report aside to look around.
pub var shows_report = true

// This is none in a single day.
pub var season: Season? = none

// This tab had to leave its season, because another had moved it on or replaced it.
pub var was_overtaken = false

// This is fixed when a day or a season starts, so that a record is always set in the mode that was
// played.
pub var has_hints = true

var spare_ms = 0.0

// This is the time in ticks, with the fraction that lets the shrews move smoothly between them.
pub live moment = F64(@forest.now) + @spare_ms / tick_ms

pub live earned = @forest.earned(:yours)

pub live nightfall: Nightfall? = if @phase == :over { nightfall.of(@season) } else { none }

// The picture shows a night's growing at once, though it works only from the next dawn.
pub live gains = @season?.gains() else @forest.dawn.gains

pub live held = if @phase == :demonstration {
  outlook.ready_pitchers(@forest)
} else {
  controls.held_pitchers(@forest)
}

// It begins partway through a morning, when there's already something to see.
fn new_demonstration() -> Forest {
  var morning = Forest(4)
  while morning.now < 53 * ticks.per_second { morning.step(outlook.ready_pitchers(morning)) }
  morning
}

// An address such as "?seed=7" always gives the same day.
fn choose_seed() -> Int {
  router.query("seed")?.to_int() else opening.first_good_seed(Random.below(1_000_000))
}

pub fn start() {
  @season = none
  show(Forest(choose_seed()))
}

pub fn start_season() {
  fresh = Season(choose_seed(), not settings.is_naturalist)
  season_save.replace_with(fresh)
  @season = fresh
  start_again()
}

pub fn continue_season() {
  season_save.read_again()
  left = season_save.unfinished_in_this_tab else return
  @season = left
  show(replay.resume(left) else panic("a season is saved or read only if it can be resumed"))
}

pub fn buy(growth: Growth) { _ = change_season(it => it.buy(growth)) }

pub fn give_back(growth: Growth) { _ = change_season(it => it.give_back(growth)) }

pub fn start_next_day() {
  if change_season(it => it.begin_day()) { start_again() }
}

// A season's day goes back to its own dawn, and a single day gives way to a new one.
pub fn start_again() {
  if @season is some(current) { show(Forest.at(current.dawn())) } else { start() }
}

pub fn go_to_opening_page() {
  @season = none
  @forest = new_demonstration()
  @has_hints = true
  enter(:demonstration)
}

fn show(day: Forest) {
  @forest = day
  @has_hints = @season?.has_hints else (not settings.is_naturalist)
  @was_overtaken = false
  @spare_ms = 0.0
  Window.scroll_into_view("top")
  enter(if day.is_over() { :over } else { :playing })
}

// Returns false if this tab is no longer in a season.
fn change_season(change: fn(edit Season)) -> Bool {
  current = @season else return false
  var next = copy current
  change(edit next)
  if not season_save.move_on(current, next) {
    give_way()
    return false
  }

  @season = next
  true
}

fn give_way() {
  go_to_opening_page()
  @was_overtaken = true
}

// This spares the player from finishing a day that can't count.
task watch_other_tabs {
  run while @season is some(current)
    and not current.is_finished()
    and season_save.in_this_tab is some(latest)
    and latest != current

  give_way()
}

pub fn toggle_pause() {
  match @phase {
    :playing => enter(:paused)
    :paused => enter(:playing)
    else => return
  }
}

pub fn look_around() { @shows_report = false }

pub fn see_report() { @shows_report = true }

fn enter(next: Phase) {
  controls.release_all()

  // Another tab may have unmuted the game while it was paused.
  if next == :playing { sound.switch_on() }
  @phase = next
  @shows_report = true
}

// A key that's let go in another window is never reported, so leaving the window pauses the game.
task watch_focus {
  run while @phase == :playing

  await Window.wait_for(["blur", "visibilitychange"])
  enter(:paused)
}

task run {
  run while @phase is :playing | :demonstration

  var last_frame = await Window.next_frame()
  loop {
    frame = await Window.next_frame()
    advance(min(frame - last_frame, longest_frame_ms))
    last_frame = frame
  }
}

fn advance(ms: F64) {
  @spare_ms += ms
  while @spare_ms >= tick_ms and @phase != :over {
    @spare_ms -= tick_ms
    @forest.step(@held)
    if @phase == :playing {
      for cue in cues.of(@forest) { sound.play(cue) }
    }

    if @forest.is_over() { end_day() }
  }
}

fn end_day() {
  if @phase == :demonstration {
    @forest = new_demonstration()
    return
  }

  day = @forest
  if @season is not none and not change_season(it => it.end_day(day)) { return }
  enter(:over)
  match @nightfall {
    some(:single_day) => bests.day.record(@earned, @has_hints)
    some(:season_end(finished)) => bests.season.record(finished.caught(:yours), finished.has_hints)
    else => return
  }
}
