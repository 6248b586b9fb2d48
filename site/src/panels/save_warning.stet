// Says what can't be saved: the season that's being played, a best that's just been set, a setting.
import ../game
import ../saved
import ../saved/bests

pub view SaveWarning() {
  live has_season_failed = game.season is not none and saved.has_season_failed
  live has_best_failed = match game.season {
    none => game.phase == :over and bests.day.has_failed
    some(current) => current.is_finished() and bests.season.has_failed
  }

  if words(@has_season_failed, @has_best_failed, saved.have_settings_failed) is some(warning) {
    <p class="trouble" role="alert">{warning}</p>
  }
}

// None may take more than the two lines that a report keeps for it on the narrowest phone.
table words(season: Bool, best: Bool, settings: Bool) -> Str? {
  false | false | false => none
  false | false | true  => "Your settings couldn't be saved."
  false | true  | false => "Your best couldn't be saved."
  false | true  | true  => "Your best and your settings couldn't be saved."
  true  | false | false => "This season couldn't be saved. You can play on, but a reload may lose it."
  true  | false | true  => "This season and your settings couldn't be saved. You can play on."
  true  | true  | false => "This season and your best couldn't be saved."
  true  | true  | true  => "This season, your best and your settings couldn't be saved."
}
