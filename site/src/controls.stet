// Which of the ooze buttons are being held, by keys, fingers or the mouse.
import browser
import ./rules/forest { Forest }
import ./rules/places { Pitcher }
import ./rules/targets { Target }

// Each key and each finger lets go by itself, so two of them can hold the same pitcher.
type Grip = by_key(code: Text) | by_pointer(id: Int) | by_touch(id: Int)

var grips = Map<Grip, Target>()

pub fn hold_by_key(event: KeyEvent, target: Target) {
  event.prevent_default()
  @grips[:by_key(event.code)] = target
}

pub fn release_key(event: KeyEvent) {
  // Otherwise, letting go of Space would click whichever button has the focus.
  if @grips.swap_remove(:by_key(event.code)) is not none { event.prevent_default() }
}

// Lets the mouse or a finger hold a pitcher by this element. Page hears them let go.
pub fn make_holdable(element: Element, pitcher: Pitcher) {
  element.on_pointerdown(event => {
    if event.button == 0 { @grips[:by_pointer(event.pointer_id)] = :one(pitcher) }

    // The element follows the pointer from now on, so that it's heard to let go anywhere.
    element.set_pointer_capture(event.pointer_id)
  })

  // While one finger scrolls the page, the browser reports the others only by touch events.
  element.on_touchstart(event => {
    for touch in event.target_touches { @grips[:by_touch(touch.identifier)] = :one(pitcher) }
  })

  // A long press would otherwise open the browser's menu.
  element.on_contextmenu(event => event.prevent_default())
}

pub fn release_pointer(event: PointerEvent) { _ = @grips.swap_remove(:by_pointer(event.id)) }

pub fn release_touches(event: BasicEvent) {
  lifting =
    browser.event_of(event.handle)?.as<TouchEvent>() else panic("only touch handlers call this")
  for touch in lifting.changed_touches { _ = @grips.swap_remove(:by_touch(touch.identifier)) }
}

pub fn release_all() { @grips = Map<Grip, Target>() }

// This goes by the physical key, since the digits need Shift on some keyboards.
pub fn target_of(event: KeyEvent) -> Target? {
  if event.ctrl or event.alt or event.meta { return none }
  if event.code == "Space" { return :every_guest }
  digit = try (event.code.strip_prefix("Digit") else try event.code.strip_prefix("Numpad")).to_int()
  :one(try Pitcher.of(digit - 1))
}

pub fn held_pitchers(forest: Forest) -> List<Int> { targets.pitchers(@grips.values(), forest) }
