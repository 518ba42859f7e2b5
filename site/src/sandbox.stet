// The page's state, and all that the player can do to it.
import ./rules/windows
import ./rules/world { World }

pub var world = World(Random.below(1_000_000))

pub fn tick() { @world.advance() }

pub fn set_all_windows(is_open: Bool) { @world.windows.set_all(is_open) }

pub fn press(x: F64, y: F64) {
  if windows.pressed_at(x, y) is some(window) { @world.windows.toggle(window) }
}
