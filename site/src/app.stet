import ./controls
import ./game
import ./panels/dock { Dock }
import ./panels/handles { Handles }
import ./scene/scene { Scene }

view Page() {
  <main
    class="game dark"
    on.keydown={if controls.target_of(event) is some(target) { controls.press_key(event, target) }}
    on.keyup={controls.release_key(event)}
    on.pointerup={controls.release_pointer(event)}
    on.pointercancel={controls.release_pointer(event)}
  >
    <div class="stage">
      <Scene forest={game.forest} moment={game.moment}>
        <Handles pitcher_count={game.forest.pitcher_count(:yours)}/>
      </Scene>
    </div>
    <Dock/>
  </main>
}
