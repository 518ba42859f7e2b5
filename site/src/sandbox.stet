// The page's state, and all that the player can do to it.
import ./records
import ./rules/game { Game }
import ./rules/hand { Tool }
import ./rules/light
import ./rules/shift { Shift }
import ./rules/tally { Tally }

pub var game = new_game(none)
pub var tool = Tool.water

pub live tally = Tally(@game.world.darkness)
pub live brightness = light.by_room(@game.world.darkness)
pub live rooms_lit = @brightness.count(level => level == light.fully_lit)
pub live are_all_open = @game.world.windows.are_all_open()
pub live is_paused = @game.is_paused
pub live is_over = @game.is_over()
pub live cupboard = @game.world.cupboard
pub live attempt = @game.attempt
pub live shift = @game.shift()
pub live shortage = @game.shortage()

// With no shift, it's free play.
fn new_game(job: Shift?) -> Game {
  if job is some(chosen) {
    Game.at_card_of(chosen)
  } else {
    Game.free_play(Random.below(1_000_000))
  }
}

pub fn switch_to(job: Shift?) {
  @game = new_game(job)
  if job is some(chosen) { @tool = chosen.first_tool() }
}

pub fn tick() {
  was_over = @game.is_over()
  @game.advance()
  if not was_over and @game.attempt is some(result) and result.is_over() { records.add(result) }
}

pub fn start_over() { switch_to(@shift) }
pub fn dismiss_card() { @game.dismiss_card() }
pub fn start_overtime() { @game.start_overtime() }
pub fn set_under_dialog(is_under: Bool) { @game.set_under_dialog(is_under) }
pub fn press(x: F64, y: F64) { @game.press(@tool, x, y) }
pub fn move_hand(x: F64, y: F64) { @game.move_hand(x, y) }
pub fn release() { @game.release() }
pub fn choose(chosen: Tool) { @tool = chosen }
pub fn toggle_pause() { @game.toggle_pause() }
pub fn set_all_windows(is_open: Bool) { @game.set_all_windows(is_open) }
