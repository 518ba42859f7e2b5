// The page's state, and all that the player can do to it.
import ./rules/hand { Tool }
import ./rules/light
import ./rules/tally { Tally }
import ./rules/world { World }

pub var world = new_world()
pub var tool = Tool.water
pub var is_paused = false

pub live tally = Tally(@world.darkness)
pub live brightness = light.by_room(@world.darkness)
pub live rooms_lit = @brightness.count(level => level == light.fully_lit)
pub live are_all_open = @world.windows.are_all_open()

fn new_world() -> World { World(Random.below(1_000_000)) }

pub fn start_over() {
  @world = new_world()
  @is_paused = false
}

pub fn tick() {
  if not @is_paused { @world.advance() }
}

// A press ends a pause, since nothing would seem to happen otherwise.
pub fn press(x: F64, y: F64) {
  @is_paused = false
  @world.press(@tool, x, y)
}

pub fn move_hand(x: F64, y: F64) { @world.move_hand(x, y) }
pub fn release() { @world.release() }
pub fn choose(chosen: Tool) { @tool = chosen }
pub fn toggle_pause() { @is_paused = not @is_paused }
pub fn set_all_windows(is_open: Bool) { @world.windows.set_all(is_open) }
