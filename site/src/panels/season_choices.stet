// The opening page's offer of a season, and of the one that was left unfinished.
import widgets/dialog
import ../game
import ../rules/season { Season }
import ../saved/season_save

pub view SeasonChoices() {
  <div class="season-choices">
    if season_save.unfinished_in_this_tab is some(left) {
      <button on.click={game.continue_season()}>"Continue the season"</button>
      <p>{standing(left)}</p>
      <button on.click={ask_to_start_season()}>"Start a new season"</button>
    } else {
      <button on.click={ask_to_start_season()}>"Start a season"</button>
      <p>
        "Four days, with growths to buy each night. Catch {season.seed_price} in all to set seed."
      </p>
    }
  </div>
}

fn standing(left: Season) -> Text {
  time = if left.is_night { "The night after day" } else { "Dawn on day" }
  mode = if left.has_hints { "" } else { ", in naturalist mode" }
  "{time} {left.day_number()} of {season.length}, with {left.caught(:yours)} caught{mode}."
}

pub action ask_to_start_season() {
  skip if running

  while season_save.find_unfinished_in_storage_or_tab() is some(left) {
    is_sure = await dialog.confirm(
      "Replace your unfinished season?",
      detail: standing(left),
      accept: "Replace it",
      decline: "Keep it",
      is_destructive: true,
    )
    if not is_sure { return }

    // Another tab may have saved meanwhile, and a yes is only for the season that was named.
    if season_save.find_unfinished_in_storage_or_tab() == left { break }
  }

  game.start_season()
}
