// The opening page's offer of a season, and of the one that was left unfinished.
import ../rules/season
import ../saved/season_save
import ../seasons

pub view SeasonChoices() {
  <div class="season-choices">
    if season_save.unfinished_in_this_tab is some(left) {
      <button on.click={seasons.continue_saved()}>"Continue the season"</button>
      <p>{seasons.standing(left)}</p>
      <button on.click={seasons.ask_to_start()}>"Start a new season"</button>
    } else {
      <button on.click={seasons.ask_to_start()}>"Start a season"</button>
      <p>
        "Four days, with growths to buy each night. Catch {season.catch_to_set_seed} in all to set seed."
      </p>
    }
  </div>
}
