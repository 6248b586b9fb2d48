import ./game
import ./scene/scene { Scene }

view Page() {
  <main class="game dark">
    <div class="stage"><Scene forest={game.forest} moment={game.moment}/></div>
  </main>
}
