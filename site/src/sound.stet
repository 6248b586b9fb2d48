// The game's sounds, which are all made from short sliding tones.
import browser
import ./rules/cues { Cue }
import ./saved/settings

var audio: AudioContext? = none

// A browser allows sound only after a click or a key press, so this has to be called from one.
pub fn switch_on() {
  if settings.is_muted { return }
  if @audio is none and window.supports("AudioContext") { @audio = AudioContext() }
}

pub fn toggle() {
  settings.toggle_muted()
  switch_on()
}

pub fn play(cue: Cue) {
  if settings.is_muted { return }
  match cue {
    :guest => {
      slide(1900.0, 2700.0, seconds: 0.06, volume: 0.05)
      slide(2100.0, 3000.0, seconds: 0.06, volume: 0.05, after: 0.09)
    }
    :lick => slide(620.0, 900.0, seconds: 0.05, volume: 0.04)
    :payment => {
      slide(140.0, 620.0, seconds: 0.16, volume: 0.4)
      slide(1175.0, 1175.0, seconds: 0.5, volume: 0.1, after: 0.14)
    }
    :milestone => for i, pitch in [587.0, 740.0, 880.0, 1175.0, 1480.0] {
      slide(pitch, pitch, seconds: 0.6, volume: 0.1, after: 0.3 + 0.09 * F64(i))
    }
  }
}

// The pitches are in hertz.
fn slide(from: F64, to: F64, seconds: F64 = 0.1, volume: F64 = 0.1, after: F64 = 0.0) {
  context = @audio else return
  start = context.current_time + after
  tone = OscillatorNode(context)
  tone.frequency.set_value_at_time(from, start)
  tone.frequency.exponential_ramp_to_value_at_time(to, start + seconds)
  fade = GainNode(context)
  fade.gain.set_value_at_time(volume, start)
  fade.gain.exponential_ramp_to_value_at_time(0.001, start + seconds)
  tone.connect(fade)
  fade.connect(context.destination)
  tone.start(start)
  tone.stop(start + seconds)
}
