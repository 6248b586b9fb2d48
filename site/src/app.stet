import ./rules/forest { Forest }
import ./scene/scene { Scene }

var forest = Forest(1)

view Page() {
  <main class="game dark">
    <div class="stage"><Scene forest={@forest}/></div>
  </main>
}
