// The score, the time that's left, and the buttons that aren't part of the game.
import icons { Icon }
import ../rules/milestones
import ../rules/season
import ../rules/ticks
import ../saved/settings
import ../seasons
import ../sound
import ../today
import ./save_warning

pub view TopBar() {
  fn toggle_sound() {
    sound.toggle()
    save_warning.follow(:mute)
  }

  <header class="top-bar" id="top">
    <h1>"The Shrew's Rest Stop"</h1>
    if today.phase != :demonstration {
      <Progress caught={today.caught} head_start={today.forest.dawn.gains.head_start(:yours)}/>
      <div class="clock">
        if seasons.current is some(current) {
          <p class="season">"Day {current.day_number()} of {season.length}"</p>
        }
        <p role="timer">
          if today.phase == :over { "Nightfall" } else { {time_left(today.forest.now)} }
        </p>
      </div>
      <button
        class="icon ghost"
        aria-label="Pause"
        aria-pressed={today.phase == :paused}
        disabled={today.phase == :over}
        on.click={today.toggle_pause()}
      >
        <Icon name={icons.pause}/>
      </button>
    }
    <button
      class="icon ghost"
      aria-label="Mute"
      aria-pressed={settings.is_muted}
      on.click={toggle_sound()}
    >
      <Icon name={if settings.is_muted { icons.volume_x } else { icons.volume_2 }}/>
    </button>
  </header>
}

// `head_start` is the catch of the season's earlier days, which brings each pitcher nearer.
view Progress(caught: Int, head_start: Int) {
  <div class="progress">
    <div>
      <p>
        <strong>{caught}</strong> if caught == 1 { " dropping" } else { " droppings" }
      </p>
      if seasons.current is not none {
        <p class="season">"Season: {head_start + caught} of {season.catch_to_set_seed}"</p>
      }
    </div>
    <div class="bar">
      <div style.width="{min(caught * 100 / milestones.catch_to_flower, 100)}%"></div>
      for pitcher in 1..4 {
        opens_at = milestones.catch_to_open(pitcher) - head_start
        if opens_at > 0 {
          <i style.left="{opens_at * 100 / milestones.catch_to_flower}%"></i>
        }
      }
    </div>
    <p class="goal" class.reached={caught >= milestones.catch_to_flower}>
      <Icon name={icons.flower}/>
      if caught >= milestones.catch_to_flower {
        "In flower"
      } else {
        "Flower at {milestones.catch_to_flower}"
      }
    </p>
  </div>
}

fn time_left(now: Int) -> Text {
  seconds = (ticks.dusk - now).ceil_div(ticks.per_second)
  if seconds > 0 { "Dusk in {seconds / 60}:{(seconds % 60).zero_pad(2)}" } else { "Last orders" }
}

expect time_left(0) == "Dusk in 2:45" and time_left(ticks.dusk - 1) == "Dusk in 0:01"
expect time_left(ticks.dusk) == "Last orders"
