// A card that comes or goes puts something new under the pointer. This drops the presses that were
// meant for what was there before.
import browser

const last_card_delay = 1s

data Press { time: MonotonicTime }

// A press that begins on the last card before this time is a stray, however long it lasts.
var guarded_until = Clock.monotonic()
var latest: Press? = none

pub fn guard_last_card() { @guarded_until = Clock.monotonic() + last_card_delay }

fn is_stray(event: MouseEvent) -> Bool {
  press = @latest else return false
  press.time < @guarded_until and event.target_element?.closest(".result") is not none
}

// These hear each event before any handler does.
pub fn listen() {
  document.on_pointerdown(_ => @latest = Press { time: Clock.monotonic() }, capture: true)

  // A button mustn't take the focus either.
  document.on_mousedown(event => if is_stray(event) { event.prevent_default() }, capture: true)
  document.on_click(end_press, capture: true)
}

fn end_press(event: MouseEvent) {
  // A key's click has no count.
  if event.detail == 0 { return }
  if is_stray(event) { event.stop_propagation() }
  @latest = none
}
