// What comes next: it joins the day on the screen to the clock, the season and the bests.
import ./clock
import ./rules/forest { Forest }
import ./rules/nightfall { Nightfall }
import ./saved/bests
import ./saved/settings
import ./seasons
import ./today

pub live nightfall: Nightfall? = if today.phase == :over {
  nightfall.of(seasons.current)
} else {
  none
}

// The picture shows a night's growing at once, though it works only from the next dawn.
pub live gains = seasons.current?.gains() else today.forest.dawn.gains

pub fn start_single_day() {
  seasons.leave()
  today.show(Forest(today.choose_seed()), not settings.is_naturalist)
}

// A season's day goes back to its own dawn, and a single day gives way to a new one.
pub fn start_day_again() {
  if seasons.current is some(played) { seasons.show_dawn(played) } else { start_single_day() }
}

pub fn play_on(after: Nightfall) {
  match after {
    :single_day => start_single_day()
    :season_night(_) => seasons.start_next_day()
    :season_end(_) => seasons.ask_to_start()
  }
}

pub fn go_to_opening_page() {
  seasons.leave()
  today.show_demonstration()
}

task run {
  run while today.phase is :playing | :demonstration

  await clock.run(() => {
    today.step()
    if today.phase == :over { count_day() }
    today.phase != :over
  })
}

// If another tab has moved the season on, this ends on the opening page, with nothing counted.
fn count_day() {
  seasons.end_day(today.forest)
  match @nightfall {
    some(:single_day) => bests.day.record(today.caught, today.has_hints)
    some(:season_end(finished)) => bests.season.record(finished.caught(:yours), finished.has_hints)
    some(:season_night(_)) | none => return
  }
}
