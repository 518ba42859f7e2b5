// The canvas, and the loop that keeps it moving.
import browser
import ./paint/camera
import ./paint/scene { Scene }
import ./rules/drop { ticks_per_second }
import ./rules/windows
import ./sandbox

// More pixels than this cost frames, and brushwork doesn't need them.
const most_pixels = 3_000_000.0

const tick_ms: F64 = 1000.0 / F64(ticks_per_second)

// A hidden tab gets no frames, and a slow device can't catch up, so a long gap counts as this.
const longest_frame_ms = 70.0

// The pointer that pressed last. An earlier finger that's still down has no more effect.
var pressing: Int? = none
var is_over_window = false

pub view Stage() {
  <canvas
    role="img"
    aria-label="A cutaway tower, where cleaners are mopping ink. Rooms lit: {sandbox.rooms_lit}"
    class="with-{sandbox.tool.name}"
    class.over-window={@is_over_window}
    on.mount={await animate(element)}
    on.pointerdown={press(event)}
    on.pointermove={follow(event)}
    on.pointerup={let_go(event)}
    on.pointercancel={let_go(event)}
  ></canvas>
}

fn press(event: PointerEvent) {
  if event.button != 0 { return }
  @pressing = event.id
  (x, y) = place_of(event)
  sandbox.press(x, y)
}

fn follow(event: PointerEvent) {
  (x, y) = place_of(event)
  @is_over_window = windows.pressed_at(x, y) is not none
  if @pressing == event.id { sandbox.move_hand(x, y) }
}

fn let_go(event: PointerEvent) {
  if @pressing != event.id { return }
  @pressing = none
  sandbox.release()
}

// A button that's let go in another window is never reported.
task let_go_on_leaving {
  loop {
    await Window.wait_for(["blur"])
    sandbox.release()
  }
}

fn place_of(event: PointerEvent) -> (F64, F64) {
  view = camera.view_for(event.width, event.height)
  scale = view.width() / event.width
  (view.left + event.x * scale, view.top + event.y * scale)
}

fn pixel_size(canvas: HTMLCanvasElement) -> (Int, Int) {
  (width, height) = (F64(max(canvas.client_width, 1)), F64(max(canvas.client_height, 1)))
  ratio = min(window.device_pixel_ratio, (most_pixels / (width * height)).sqrt())
  ((width * ratio).round().to_int_clamped(1), (height * ratio).round().to_int_clamped(1))
}

fn animate(canvas: HTMLCanvasElement) {
  var scene = Scene(canvas, 1, 1)
  var last_frame = await Window.next_frame()

  // Starting half a tick in keeps a 60 Hz screen's jitter from giving a frame two ticks or none.
  var unspent_ms = tick_ms / 2.0
  loop {
    now = await Window.next_frame()
    unspent_ms += min(now - last_frame, longest_frame_ms)
    last_frame = now
    while unspent_ms >= tick_ms {
      sandbox.tick()
      unspent_ms -= tick_ms
    }

    (width, height) = pixel_size(canvas)
    if not scene.has_size(width, height) { scene = Scene(canvas, width, height) }
    scene.paint(sandbox.world, sandbox.brightness)
  }
}
