// Chooses whether the next single day or season is played with hints.
import ../saved/settings
import ./save_warning

pub view ModeSwitch() {
  fn switch(is_on: Bool) {
    settings.set_naturalist(is_on)
    save_warning.follow(:mode)
  }

  <label class="mode-switch">
    <input
      type="checkbox"
      role="switch"
      checked={settings.is_naturalist}
      on.change={switch(checked)}
    />
    "Naturalist mode: no rings, no gold"
  </label>
}
