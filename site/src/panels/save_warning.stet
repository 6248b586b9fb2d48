// Says what can't be saved: the season that's being played, a best that's just been set, a setting.
import ../game
import ../saved/bests
import ../saved/season_save
import ../saved/settings
import ../seasons
import ../today { Phase }

pub type Spot = over_picture | under_switch | in_report
pub type Setting = mode | mute

var latest_setting: Setting? = none

// On the opening page, the warning goes near whichever setting was changed last.
pub fn follow(setting: Setting) { @latest_setting = setting }

// A report hides the picture, and the opening page's switch may be far below it.
table spot_for(phase: Phase, shows_report: Bool, latest_setting: Setting?) -> Spot? {
  :demonstration      | _     | none        => none
  :demonstration      | _     | some(:mode) => :under_switch
  :demonstration      | _     | some(:mute) => :over_picture
  :playing or :paused | _     | _           => :over_picture
  :over               | true  | _           => :in_report
  :over               | false | _           => :over_picture
}

// There's one of these at each spot, and only the one at the right spot draws anything.
pub view SaveWarning(spot: Spot) {
  if spot == spot_for(today.phase, today.shows_report, @latest_setting) { <Warning/> }
}

view Warning() {
  live has_season_failed = seasons.current is not none and season_save.has_failed
  live has_best_failed = match game.nightfall {
    some(:single_day) => bests.day.has_failed
    some(:season_end(_)) => bests.season.has_failed
    some(:season_night(_)) | none => false
  }

  if words(@has_season_failed, @has_best_failed, settings.has_failed) is some(warning) {
    <p class="trouble" role="alert">{warning}</p>
  }
}

// None may take more than the two lines that a report keeps for it on the narrowest phone.
table words(season: Bool, best: Bool, settings: Bool) -> Str? {
  false | false | false => none
  false | false | true  => "Your settings couldn't be saved."
  false | true  | false => "Your best couldn't be saved."
  false | true  | true  => "Your best and your settings couldn't be saved."
  true  | false | false => "This season couldn't be saved. You can play on, but a reload may lose it."
  true  | false | true  => "This season and your settings couldn't be saved. You can play on."
  true  | true  | false => "This season and your best couldn't be saved."
  true  | true  | true  => "This season, your best and your settings couldn't be saved."
}
