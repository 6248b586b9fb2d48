import widgets/dialog
import ./controls
import ./game
import ./panels/coach { Coach }
import ./panels/dock { Dock }
import ./panels/handles { Handles }
import ./panels/notebook { Notebook }
import ./panels/report { MainButton, Report }
import ./panels/save_warning { SaveWarning }
import ./panels/top_bar { TopBar }
import ./panels/welcome { Welcome }
import ./rules/nightfall { Nightfall }
import ./saved/season_save
import ./scene/scene { Scene }
import ./today

// A new season is saved only if the storage has been found to hold no unfinished one, or the player
// has said yes.
claim before season_save.replace_with(_) {
  season_save.find_unfinished_in_storage returned none or dialog.confirm returned true
}

view Page() {
  <main
    class="game dark phase-{today.phase.name}"
    on.keydown={pause_or_ooze(event)}
    on.keyup={controls.release_key(event)}
    on.pointerup={controls.release_pointer(event)}
    on.pointercancel={controls.release_pointer(event)}
    on.touchend={controls.release_touches(event)}
    on.touchcancel={controls.release_touches(event)}
  >
    <TopBar/>
    <div class="stage">
      <Scene forest={today.forest} gains={game.gains} moment={today.moment}>
        if today.phase == :playing {
          <Handles pitcher_count={today.forest.pitcher_count(:yours)}/>
        }
      </Scene>
      <div class="overlay">
        <SaveWarning spot={:over_picture}/>
        <Coach/>
        if today.phase == :paused { <PauseCard/> }
        if game.nightfall is some(nightfall) {
          if today.shows_report {
            <Report nightfall={nightfall} forest={today.forest}/>
          } else {
            <NightfallCard nightfall={nightfall}/>
          }
        }
      </div>
    </div>
    <Dock/>
    if today.phase == :demonstration { <Welcome/> } else { <Notebook/> }
    <dialog.ConfirmDialog/>
  </main>
}

fn pause_or_ooze(event: KeyEvent) {
  if event.key is "p" | "P" | "Escape" and not (event.repeat or event.ctrl or event.meta) {
    today.toggle_pause()
  } else if today.phase == :playing and controls.target_of(event) is some(target) {
    controls.hold_by_key(event, target)
  } else if event.repeat and event.key is " " | "Enter" {
    // A key that was already down for oozing mustn't press a button that has just appeared.
    event.prevent_default()
  }
}

view PauseCard() {
  <section class="stage-card" aria-label="Paused">
    <h2>"Paused"</h2>
    <button class="primary" autofocus on.click={today.toggle_pause()}>"Carry on"</button>
    <button on.click={game.start_day_again()}>"Start again"</button>
  </section>
}

view NightfallCard(nightfall: Nightfall) {
  <section class="stage-card" aria-label="Nightfall">
    <MainButton nightfall={nightfall} autofocus/>
    <button on.click={today.see_report()}>"See the report"</button>
  </section>
}
