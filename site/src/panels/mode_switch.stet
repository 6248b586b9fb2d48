// Chooses whether the next single day or season is played with hints.
import ../saved

pub view ModeSwitch() {
  <label class="mode-switch">
    <input
      type="checkbox"
      role="switch"
      checked={saved.is_naturalist}
      on.change={saved.set_naturalist(checked)}
    />
    "Naturalist mode: no rings, no gold"
  </label>
}
