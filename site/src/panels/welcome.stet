// What the game is, and how to play it.
import icons { Icon }
import ../game
import ../rules/milestones
import ../saved/bests
import ../saved/season_save
import ../saved/settings
import ../seasons
import ./mode_switch { ModeSwitch }
import ./save_warning { SaveWarning }
import ./season_choices { SeasonChoices }

pub view Welcome() {
  live best = bests.day.best(not settings.is_naturalist)
  live best_season = bests.season.best(not settings.is_naturalist)

  <aside class="side welcome">
    if seasons.was_overtaken {
      <p class="trouble" role="alert">
        "Another tab has moved your season on, or replaced it. Only what that tab saved counts."
      </p>
    }
    if season_save.is_damaged {
      <p class="trouble" role="alert">
        "Your saved season is damaged, and can't be continued. Your bests are safe, and you can start a new season."
      </p>
    }
    <h2>"You are a pitcher plant. You are also a toilet."</h2>
    <p>
      "In Borneo, some plants feed nectar to tree shrews, and live on what the shrews leave behind. This is true."
    </p>
    <button class="primary" autofocus on.click={game.start_single_day()}>"Open for the day"</button>
    <SeasonChoices/>
    <div id="mode-choice" on.change={Window.scroll_into_view("mode-choice")}>
      <ModeSwitch/>
      <SaveWarning spot={:under_switch}/>
    </div>
    if @best > 0 {
      <p class="best">"Your best day brought {@best.with_noun("dropping", "droppings")}."</p>
    }
    if @best_season > 0 {
      <p class="best">
        "Your best season brought {@best_season.with_noun("dropping", "droppings")}."
      </p>
    }
    <ul>
      <li>
        <Icon name={icons.timer}/>
        <p>
          <strong>"Read the dials."</strong>
          " Each shows how long ago that shrew ate, and turns gold when it's nearly ready to go."
        </p>
      </li>
      <li>
        <Icon name={icons.droplet}/>
        <p>
          <strong>"Hold Space, or a pitcher,"</strong>
          " to ooze. A shrew stays while there's nectar, and you haven't enough for them all."
        </p>
      </li>
      <li>
        <Icon name={icons.heart}/>
        <p>
          <strong>"They remember."</strong>
          " Feed a shrew and it calls more often. Snub it and it tries your rivals."
        </p>
      </li>
      <li>
        <Icon name={icons.flower}/>
        <p>
          <strong>"Droppings grow pitchers."</strong>
          " Catch {milestones.catch_to_flower} by nightfall, about three minutes away, and you flower."
        </p>
      </li>
    </ul>
  </aside>
}
