// Says so while the season that's being played can't be saved.
import ../game
import ../saved

pub view SaveWarning() {
  if game.season is not none and saved.has_season_failed {
    <p class="trouble" role="alert">
      "This season couldn't be saved. You can play on, but a reload may lose it."
    </p>
  }
}
