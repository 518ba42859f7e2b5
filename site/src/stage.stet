// The canvas, and the loop that keeps it moving.
import browser
import ./paint/scene { Scene }
import ./sandbox

// More pixels than this cost frames, and brushwork doesn't need them.
const most_pixels = 3_000_000.0

pub view Stage() {
  <canvas role="img" aria-label="A tower full of ink" on.mount={await animate(element)}></canvas>
}

fn pixel_size(canvas: HTMLCanvasElement) -> (Int, Int) {
  (width, height) = (F64(max(canvas.client_width, 1)), F64(max(canvas.client_height, 1)))
  ratio = min(window.device_pixel_ratio, (most_pixels / (width * height)).sqrt())
  ((width * ratio).round().to_int_clamped(1), (height * ratio).round().to_int_clamped(1))
}

fn animate(canvas: HTMLCanvasElement) {
  var scene = Scene(canvas, 1, 1)
  loop {
    _ = await Window.next_frame()
    (width, height) = pixel_size(canvas)
    if not scene.has_size(width, height) { scene = Scene(canvas, width, height) }
    scene.paint(sandbox.world)
  }
}
