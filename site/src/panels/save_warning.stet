// Says so while the season that's being played can't be saved.
import ../game
import ../saved

pub view SaveWarning() {
  current = game.season else return

  if saved.has_season_failed or (current.is_finished() and saved.has_best_season_failed) {
    <p class="trouble" role="alert">
      "This season couldn't be saved. You can play on, but a reload may lose it."
    </p>
  }
}
