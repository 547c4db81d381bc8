// The fingers on the page. One alone may drag a station or its name, and more only zoom and pan.
import browser

var down = Set<Int>()

// The finger that a station has kept from the map, as it was last seen.
var kept: PointerEvent? = none

// It's true from the second finger's landing until the last one lifts.
pub var is_pinching = false

// A station and the page may both tell of one finger.
pub fn land(pointer: PointerEvent) {
  if not pointer.touch { return }

  // This forgets any finger that lifted unheard, as one can if its station has gone.
  if is_first_finger(pointer) { clear() }
  _ = @down.add(pointer.id)
  if @down.size == 1 { return }
  @is_pinching = true
  if @kept.take() is some(first) { hand_to_map(first) }
}

// A station calls this as it takes a press for itself, and whenever that moves.
pub fn keep(pointer: PointerEvent) {
  if pointer.touch { @kept = pointer }
}

pub fn lift(pointer: PointerEvent) {
  _ = @down.swap_remove(pointer.id)
  if @down.is_empty() { clear() }
}

fn clear() {
  @down = Set()
  @kept = none
  @is_pinching = false
}

fn is_first_finger(pointer: PointerEvent) -> Bool {
  browser.event_of(pointer.handle)?.as<browser.PointerEvent>()?.is_primary else false
}

// The map never heard this finger land, so it lands again where it is now.
action hand_to_map(finger: PointerEvent) {
  overlap if running

  map = document.get_element_by_id("map") else return
  _ = await map.dispatch_event(
    browser.PointerEvent(
      "pointerdown",
      bubbles: true,
      pointer_type: "touch",
      pointer_id: finger.id,
      client_x: finger.client_x,
      client_y: finger.client_y,
    )
  )
}
