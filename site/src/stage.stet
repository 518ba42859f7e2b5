// The canvas, the pointer and keys that act on it, and the loop that keeps it moving.
import browser
import ./paint/brush { at }
import ./paint/camera
import ./paint/scene { Scene }
import ./rules/drop { ticks_per_second }
import ./rules/tower
import ./rules/windows
import ./sandbox

// More pixels than this cost frames, and brushwork doesn't need them.
const most_pixels = 3_000_000.0

const tick_ms: F64 = 1000.0 / F64(ticks_per_second)

// A hidden tab gets no frames, and a slow device can't catch up, so a long gap counts as this.
const longest_frame_ms = 70.0

type Presser = pointer(id: Int) | keyboard

// Whatever pressed last. An earlier finger or key that's still down has no more effect.
var pressing: Presser? = none
var is_over_window = false

// The keyboard aims at one of the tower's tiles.
var aim_column = 31
var aim_row = 45
var is_aim_shown = false
live aim = at(tower.tile_middle(@aim_column), tower.tile_middle(@aim_row))

pub view Stage() {
  <canvas
    id="stage"
    role="application"
    tabindex="0"
    aria-label="A cutaway tower, where cleaners are mopping ink. Rooms lit: {sandbox.rooms_lit}"
    class="with-{sandbox.tool.name}"
    class.over-window={@is_over_window}
    on.mount={await animate(element)}
    on.pointerdown={press(event)}
    on.pointermove={follow(event)}
    on.pointerup={let_go(:pointer(event.id))}
    on.pointercancel={let_go(:pointer(event.id))}
    on.keydown={press_key(event)}
    on.keyup={lift_key(event)}
    on.blur={lose_focus()}
  ></canvas>
  if @is_aim_shown {
    <p class="slip hint">"Aim with the arrow keys. Press or hold Space."</p>
  }
}

fn press(event: PointerEvent) {
  if event.button != 0 { return }
  @pressing = :pointer(event.id)
  @is_aim_shown = false
  (x, y) = place_of(event)
  sandbox.press(x, y)
}

fn follow(event: PointerEvent) {
  (x, y) = place_of(event)
  @is_over_window = windows.pressed_at(x, y) is some(number)
    and not sandbox.game.world.windows.is_painted_shut(number)
  if @pressing == Presser.pointer(event.id) { sandbox.move_hand(x, y) }
}

fn press_key(event: KeyEvent) {
  if event.ctrl or event.alt or event.meta { return }
  match event.key {
    "ArrowLeft" => move_aim(-1, 0)
    "ArrowRight" => move_aim(1, 0)
    "ArrowUp" => move_aim(0, -1)
    "ArrowDown" => move_aim(0, 1)
    " " | "Enter" => if not event.repeat { press_at_aim() }
    else => return
  }

  @is_aim_shown = true
  event.prevent_default()
}

fn move_aim(across: Int, down: Int) {
  @aim_column = (@aim_column + across).clamp(0, tower.columns - 1)
  @aim_row = (@aim_row + down).clamp(0, tower.rows - 1)
  if @pressing == Presser.keyboard { sandbox.move_hand(@aim.x, @aim.y) }
}

fn press_at_aim() {
  @pressing = :keyboard
  sandbox.press(@aim.x, @aim.y)
}

fn lift_key(event: KeyEvent) {
  // A click gives the canvas the focus too, but only Tab should bring up the aim.
  if event.key == "Tab" { @is_aim_shown = true }
  if event.key is " " | "Enter" { let_go(:keyboard) }
}

fn lose_focus() {
  @is_aim_shown = false
  let_go(:keyboard)
}

fn let_go(presser: Presser) {
  if @pressing != presser { return }
  @pressing = none
  sandbox.release()
}

// A button that's let go in another window is never reported.
task let_go_on_leaving {
  loop {
    await Window.wait_for(["blur"])
    sandbox.release()
  }
}

fn place_of(event: PointerEvent) -> (F64, F64) {
  view = camera.view_for(event.width, event.height)
  scale = view.width() / event.width
  (view.left + event.x * scale, view.top + event.y * scale)
}

fn pixel_size(canvas: HTMLCanvasElement) -> (Int, Int) {
  (width, height) = (F64(max(canvas.client_width, 1)), F64(max(canvas.client_height, 1)))
  ratio = min(window.device_pixel_ratio, (most_pixels / (width * height)).sqrt())
  ((width * ratio).round().to_int_clamped(1), (height * ratio).round().to_int_clamped(1))
}

fn animate(canvas: HTMLCanvasElement) {
  var scene = Scene(canvas, 1, 1)
  var last_frame = await Window.next_frame()

  // Starting half a tick in keeps a 60 Hz screen's jitter from giving a frame two ticks or none.
  var unspent_ms = tick_ms / 2.0
  loop {
    now = await Window.next_frame()
    unspent_ms += min(now - last_frame, longest_frame_ms)
    last_frame = now
    while unspent_ms >= tick_ms {
      sandbox.tick()
      unspent_ms -= tick_ms
    }

    (width, height) = pixel_size(canvas)
    if not scene.has_size(width, height) or scene.has_been_wiped() {
      scene = Scene(canvas, width, height)
    }

    scene.paint(sandbox.game.world, sandbox.shift, sandbox.brightness)
    if @is_aim_shown { scene.paint_aim(@aim) }
  }
}
