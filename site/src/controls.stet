// Which of the ooze buttons are being held, by keys, fingers or the mouse.
import browser
import ./rules/forest { Forest }
import ./rules/places { Pitcher }
import ./rules/targets { Target }

// Each key and each finger lets go by itself, so two of them can hold the same pitcher.
type Grip = by_key(code: Text) | by_pointer(id: Int) | by_touch(id: Int)

var grips = Map<Grip, Target>()

pub fn press_key(event: KeyEvent, target: Target) {
  event.prevent_default()
  @grips[:by_key(event.code)] = target
}

pub fn release_key(event: KeyEvent) {
  // Otherwise, letting go of Space would click whichever button has the focus.
  if @grips.swap_remove(:by_key(event.code)) is not none { event.prevent_default() }
}

pub fn press_pointer(event: PointerEvent, target: Target) {
  if event.button == 0 { @grips[:by_pointer(event.id)] = target }
}

pub fn release_pointer(event: PointerEvent) { _ = @grips.swap_remove(:by_pointer(event.id)) }

// While one finger scrolls the page, the browser reports the others only by touch events.
pub fn press_touches(event: BasicEvent, target: Target) {
  for touch in touch_event(event).target_touches { @grips[:by_touch(touch.identifier)] = target }
}

pub fn release_touches(event: BasicEvent) {
  for touch in touch_event(event).changed_touches {
    _ = @grips.swap_remove(:by_touch(touch.identifier))
  }
}

fn touch_event(event: BasicEvent) -> TouchEvent {
  browser.event_of(event.handle)?.as<TouchEvent>() else panic("only touch handlers call this")
}

pub fn release_all() { @grips = Map<Grip, Target>() }

// This goes by the physical key, since the digits need Shift on some keyboards.
pub fn target_of(event: KeyEvent) -> Target? {
  if event.ctrl or event.alt or event.meta { return none }
  if event.code == "Space" { return :every_guest }
  digit = try (event.code.strip_prefix("Digit") else try event.code.strip_prefix("Numpad")).to_int()
  :one(try Pitcher.of(digit - 1))
}

pub fn held_pitchers(forest: Forest) -> List<Int> { targets.pitchers(@grips.values(), forest) }
