// The page's state, and all that the player can do to it.
import ./rules/hand { Tool }
import ./rules/world { World }

pub var world = World(Random.below(1_000_000))
pub var tool = Tool.water

pub fn tick() { @world.advance() }

pub fn set_all_windows(is_open: Bool) { @world.windows.set_all(is_open) }

pub fn choose(chosen: Tool) { @tool = chosen }
pub fn press(x: F64, y: F64) { @world.press(@tool, x, y) }
pub fn move_hand(x: F64, y: F64) { @world.move_hand(x, y) }
pub fn release() { @world.release() }
