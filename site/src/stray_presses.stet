// A card that comes or goes puts something new under the pointer. This drops the presses that were
// meant for what was there before.
import browser
import ./rules/tower { Area }

const last_card_delay = 1s
const double_click_time = 500ms

// A button is a pixel or two smaller all round while a finger is on it.
const shrinkage = 2.0

// An area and a press's place are in the window's pixels.
type Place = last_card | area(Area)
data Press { x: F64, y: F64, time: MonotonicTime }

// A press that begins there before this time is a stray, however long it lasts.
data Guard { place: Place, until: MonotonicTime }

var guard: Guard? = none
var latest: Press? = none

pub fn guard_last_card() {
  @guard = Guard { place: :last_card, until: Clock.monotonic() + last_card_delay }
}

// For a button that's about to go. A key's click has no count, and needs no guard.
pub fn guard_against_second(click: PointerEvent) {
  if click.click_count == 0 { return }
  (left, top) = (click.client_x - click.x, click.client_y - click.y)
  button = Area { left, top, right: left + click.width, bottom: top + click.height }
  @guard = Guard {
    place: :area(button.grown(shrinkage)),
    until: Clock.monotonic() + double_click_time,
  }
}

// These hear each event before any handler does.
pub fn listen() {
  document.on_pointerdown(begin_press, capture: true)

  // A stray press mustn't move the focus either.
  document.on_mousedown(event => if is_stray(event) { event.prevent_default() }, capture: true)
  document.on_click(end_press, capture: true)
}

fn begin_press(event: MouseEvent) {
  @latest = Press { x: event.client_x, y: event.client_y, time: Clock.monotonic() }
  if is_stray(event) { event.stop_propagation() }
}

fn end_press(event: MouseEvent) {
  is_from_key = event.detail == 0
  if is_from_key { return }
  if is_stray(event) { event.stop_propagation() }
  @latest = none
}

fn is_stray(event: MouseEvent) -> Bool {
  (some(press), some(active)) = (@latest, @guard) else return false
  press.time < active.until and match active.place {
    :last_card => event.target_element?.closest(".result") is not none
    :area(area) => area.has(press.x, press.y)
  }
}
