// Free play, or one try at a shift. The page can only reach the tower through a Game, which keeps
// the clock and gives the result.
import ./hand { Tool }
import ./shift { Shift }
import ./world { World }

// A shift that's lost can go into overtime, and meeting its goal then finishes it without a win.
pub type Stage = at_card | under_way | won | lost | in_overtime | finished

// `ticks` is the time that has gone, and `ticks_held` is how long the goal has been kept up.
pub type Attempt {
  pub readonly shift: Shift,
  pub readonly stage: Stage = :at_card,
  pub readonly ticks: Int = 0,
  pub readonly ticks_held: Int = 0,
}
  claim 0 <= @ticks_held <= @ticks
  claim match @stage {
    :at_card => @ticks == 0
    :under_way => @ticks < @shift.deadline()
    :won => 0 < @ticks <= @shift.deadline() and @ticks_held >= @shift.ticks_to_hold()
    :lost => @ticks == @shift.deadline()
    :in_overtime => @ticks >= @shift.deadline()
    :finished => @ticks > @shift.deadline() and @ticks_held >= @shift.ticks_to_hold()
  }

fn Attempt.is_in_play(self) -> Bool { @stage is :under_way | :in_overtime }
pub fn Attempt.is_over(self) -> Bool { @stage is :won | :lost | :finished }

// In overtime this is zero or less.
pub fn Attempt.ticks_left(self) -> Int { @shift.deadline() - @ticks }

// It's none unless the player has asked for overtime.
pub fn Attempt.ticks_of_overtime(self) -> Int? {
  if @stage is :in_overtime | :finished { @ticks - @shift.deadline() } else { none }
}

// A tick counts as held only if the goal was met at both ends of it.
fn Attempt.count_tick(edit self, was_met: Bool, is_met: Bool) {
  proved require @is_in_play()

  @ticks += 1
  @ticks_held = if was_met and is_met { @ticks_held + 1 } else { 0 }
  if is_met and @ticks_held >= @shift.ticks_to_hold() {
    @stage = if @stage == :in_overtime { :finished } else { :won }
  } else if @ticks == @shift.deadline() {
    @stage = :lost
  }
}

// Free play has no `attempt`. A game `is_touched` once the player has done anything to the tower.
// A lost shift keeps its world `at_deadline` for overtime, since a crew can cheer under the card.
pub type Game {
  pub readonly world: World,
  pub readonly attempt: Attempt? = none,
  pub readonly is_paused: Bool = false,
  is_under_dialog: Bool = false,
  is_touched: Bool = false,
  at_deadline: World? = none,
}
  // No window that the shift has painted shut is open, and there's never more than was issued.
  claim if @attempt is some(attempt) {
    @world.windows.only_skylights == attempt.shift.terms.only_skylights
      and (every tool: Tool {
        @world.cupboard.left_of(tool).is_within(attempt.shift.issued(tool))
      })
  }
  // Nothing is held while the clock is stopped, so there's nothing to drag or let go of.
  claim if @is_off_the_clock() { @world.hand is none }
  // Going back to the deadline can't change the ink, the windows or the supplies.
  claim (@at_deadline is not none) == (@attempt is some(attempt) and attempt.stage == :lost)
  claim if @at_deadline is some(kept) {
    identical(kept.darkness.drops, @world.darkness.drops)
      and identical(kept.windows, @world.windows)
      and identical(kept.cupboard, @world.cupboard)
      and kept.hand is none
  }

pub fn Game.free_play(seed: Int) -> Game { Game { world: World(seed) } }

pub fn Game.at_card_of(shift: Shift) -> Game {
  Game { world: shift.first_world(), attempt: Attempt { shift } }
}

pub fn Game.shift(self) -> Shift? { @attempt?.shift }

// Whether there's anything to lose by leaving.
pub fn Game.is_under_way(self) -> Bool {
  if @attempt is some(attempt) { attempt.is_in_play() } else { @is_touched }
}

// The line that says why overtime may be hopeless. It goes by the tray alone, and not by what's in
// the tower.
pub fn Game.shortage(self) -> Text? {
  claim (result is not none)
    == (@attempt is some(attempt)
      and attempt.stage is :lost | :in_overtime
      and attempt.shift.vital_supply() is some(tool)
      and @world.cupboard.left_of(tool) == :only(0))

  // Nobody is put off while they could still win, or told that they're out of what they never had.
  claim if result is not none and @attempt is some(attempt) {
    attempt.ticks_left() <= 0
      and result == attempt.shift.terms.shortage
      and attempt.shift.issued(attempt.shift.first_tool()) != :only(0)
      and not @world.cupboard.has(attempt.shift.first_tool())
  }

  attempt = try @attempt
  if attempt.stage is not :lost | :in_overtime { return none }
  if @world.cupboard.has(attempt.shift.first_tool()) { none } else { attempt.shift.terms.shortage }
}

// Free play has no clock to be off.
spec fn Game.is_off_the_clock(self) -> Bool {
  @attempt is some(attempt)
    and (attempt.stage is not :under_way | :in_overtime or @is_paused or @is_under_dialog)
}

// A gesture would end a pause, but nothing else that stops the clock.
fn Game.is_out_of_reach(self) -> Bool {
  @attempt is some(attempt) and (not attempt.is_in_play() or @is_under_dialog)
}

pub fn Game.dismiss_card(edit self) {
  claim identical(@world, old @world)
  claim identical(self, old self)
    or (old @attempt is some(was)
      and was.stage == :at_card
      and @attempt == some(Attempt { shift: was.shift, stage: :under_way }))

  if edit @attempt is some(attempt) and attempt.stage == :at_card { attempt.stage = :under_way }
}

pub fn Game.start_overtime(edit self) {
  // Only a lost shift has overtime. It starts from the deadline's tower, clock and seconds held.
  claim if old @attempt is some(was) and was.stage == :lost {
    identical(some(@world), old @at_deadline)
      and @attempt == some(Attempt { ..was, stage: :in_overtime })
      and not @is_paused
  } else {
    identical(self, old self)
  }

  edit attempt = @attempt else return
  @world = @at_deadline.take() else return
  attempt.stage = :in_overtime
  @is_paused = false
}

pub fn Game.toggle_pause(edit self) {
  claim identical(@attempt, old @attempt) and identical(@at_deadline, old @at_deadline)
  claim if old @is_off_the_clock() { identical(@world, old @world) }

  if @attempt is not none { @release() }
  @is_paused = not @is_paused
}

pub fn Game.set_under_dialog(edit self, is_under_dialog: Bool) {
  claim identical(@attempt, old @attempt) and identical(@at_deadline, old @at_deadline)
  claim if old @is_off_the_clock() { identical(@world, old @world) }

  if @attempt is not none { @release() }
  @is_under_dialog = is_under_dialog
}

// A press ends a pause, since nothing would seem to happen otherwise.
pub fn Game.press(edit self, tool: Tool, x: F64, y: F64) {
  claim if @is_off_the_clock() { identical(self, old self) }

  // All that it can do to the clock is to send the count of seconds held back to zero.
  claim identical(@attempt, old @attempt)
    or (old @attempt is some(was) and @attempt == some(Attempt { ..was, ticks_held: 0 }))

  if @is_out_of_reach() { return }
  @is_paused = false
  @is_touched = true
  @world.press(tool, x, y)
  if edit @attempt is some(attempt) and not attempt.shift.is_met_by(@world.darkness) {
    attempt.ticks_held = 0
  }
}

pub fn Game.set_all_windows(edit self, is_open: Bool) {
  claim if @is_off_the_clock() { identical(self, old self) }
  claim identical(@attempt, old @attempt)

  if @is_out_of_reach() { return }
  if @attempt is not none { @is_paused = false }
  @is_touched = true
  @world.windows.set_all(is_open)
}

pub fn Game.move_hand(edit self, x: F64, y: F64) {
  claim if old @is_off_the_clock() { identical(self, old self) }
  claim identical(@attempt, old @attempt)

  @world.move_hand(x, y)
}

pub fn Game.release(edit self) {
  claim if old @is_off_the_clock() { identical(self, old self) }
  claim identical(@attempt, old @attempt)

  @world.release()
}

pub fn Game.advance(edit self) {
  // Until the result, and in overtime, the tower moves only if the clock does.
  claim if old @attempt is some(was) and not was.is_over() {
    if old @is_off_the_clock() {
      identical(self, old self)
    } else {
      @attempt is some(now) and now.shift == was.shift and now.ticks == was.ticks + 1
    }
  }

  // A shift is won the moment that its goal is met, and is otherwise lost at its deadline.
  // Overtime is finished at that moment, and nothing else ends it.
  claim if old @attempt is some(was) and not old @is_off_the_clock() and @attempt is some(now) {
    is_met = now.shift.is_met_by(@world.darkness)
    is_kept_up = is_met and was.shift.is_met_by(old @world.darkness)
    is_done = is_met and now.ticks_held >= now.shift.ticks_to_hold()
    is_late = was.stage == :in_overtime
    now.ticks_held == (if is_kept_up { was.ticks_held + 1 } else { 0 })
      and (now.stage == :won) == (is_done and not is_late)
      and (now.stage == :lost) == (now.stage != :won and now.ticks == now.shift.deadline())
      and (now.stage == :finished) == (is_done and is_late)
      and (now.stage == :in_overtime) == (not is_done and is_late)
  }

  // What's kept for overtime is the tower as the losing tick left it.
  claim if @at_deadline is some(kept) { identical(kept, old @at_deadline else @world) }

  // The result is final, and so is the ink that it was given for.
  claim if old @attempt is some(was) and was.is_over() {
    identical(@attempt, old @attempt)
      and identical(@world.darkness.drops, old @world.darkness.drops)
  }

  if @is_paused { return }
  edit attempt = @attempt else return @world.advance()
  if @is_under_dialog or attempt.stage == :at_card { return }
  if attempt.is_over() {
    // With no ink to spoil the picture, the crew can cheer.
    if @world.darkness.drops.is_empty() { @world.advance() }
    return
  }

  was_met = attempt.shift.is_met_by(@world.darkness)
  @world.advance()
  attempt.count_tick(was_met, attempt.shift.is_met_by(@world.darkness))
  if attempt.is_over() { @world.release() }
  if attempt.stage == :lost { @at_deadline = @world }
}
