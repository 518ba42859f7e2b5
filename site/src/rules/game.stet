// Free play, or one try at a shift. The page can only reach the tower through a Game, which keeps
// the clock and gives the result.
import ./hand { Tool }
import ./shift { Shift }
import ./world { World }

// A shift that's lost can go into overtime, and meeting its goal then finishes it without a win.
pub type Phase = at_card | in_time | won | lost | in_overtime | finished

// What a tick does. In free play it moves the tower, and on the clock it's counted too. Under a
// last card it only lets the crew cheer.
type Pace = stopped | untimed | on_the_clock | after_result

// This alone decides when the tower and the clock run. Free play has no phase.
table pace(phase: Phase?, is_paused: Bool, is_under_dialog: Bool) -> Pace {
  _                              | true | _    => :stopped
  none                           | _    | _    => :untimed
  _                              | _    | true => :stopped
  some(:at_card)                 | _    | _    => :stopped
  some(:in_time | :in_overtime)  | _    | _    => :on_the_clock
  some(:won | :lost | :finished) | _    | _    => :after_result
}

// `ticks` is the time that has gone, and `ticks_held` is how long the goal has been kept up.
pub type Attempt {
  pub readonly shift: Shift,
  pub readonly phase: Phase = :at_card,
  pub readonly ticks: Int = 0,
  pub readonly ticks_held: Int = 0,
}
  claim 0 <= @ticks_held <= @ticks
  claim match @phase {
    :at_card => @ticks == 0
    :in_time => @ticks < @shift.deadline()
    :won => 0 < @ticks <= @shift.deadline() and @ticks_held >= @shift.ticks_to_hold()
    :lost => @ticks == @shift.deadline()
    :in_overtime => @ticks >= @shift.deadline()
    :finished => @ticks > @shift.deadline() and @ticks_held >= @shift.ticks_to_hold()
  }

pub fn Attempt.is_over(self) -> Bool { @phase is :won | :lost | :finished }

// In overtime this is zero or less.
pub fn Attempt.ticks_left(self) -> Int { @shift.deadline() - @ticks }

// It's none unless the player has asked for overtime.
pub fn Attempt.ticks_of_overtime(self) -> Int? {
  if @phase is :in_overtime | :finished { @ticks - @shift.deadline() } else { none }
}

// A tick counts as held only if the goal was met at both ends of it.
fn Attempt.count_tick(edit self, was_met: Bool, is_met: Bool) {
  proved require @phase is :in_time | :in_overtime

  @ticks += 1
  @ticks_held = if was_met and is_met { @ticks_held + 1 } else { 0 }
  if is_met and @ticks_held >= @shift.ticks_to_hold() {
    @phase = if @phase == :in_overtime { :finished } else { :won }
  } else if @ticks == @shift.deadline() {
    @phase = :lost
  }
}

// Free play has no `attempt`. A game `is_touched` once the player has done anything to the tower.
// A lost shift keeps its world `at_deadline` for overtime, since a crew can cheer under the card.
pub type Game {
  pub readonly world: World,
  pub readonly attempt: Attempt? = none,
  pub readonly is_paused: Bool = false,
  is_under_dialog: Bool = false,
  is_touched: Bool = false,
  at_deadline: World? = none,
}
  // No window that the shift has painted shut is open, and there's never more than was issued.
  claim if @attempt is some(attempt) {
    @world.windows.only_skylights == attempt.shift.terms.only_skylights
      and (every tool: Tool {
        @world.cupboard.left_of(tool).is_within(attempt.shift.issued(tool))
      })
  }
  // Nothing is held while the clock is stopped, so there's nothing to drag or let go of.
  claim if @is_off_the_clock() { @world.hand is none }
  // Going back to the deadline can't change the ink, the windows or the supplies.
  claim (@at_deadline is not none) == (@attempt is some(attempt) and attempt.phase == :lost)
  claim if @at_deadline is some(kept) {
    identical(kept.darkness.drops, @world.darkness.drops)
      and identical(kept.windows, @world.windows)
      and identical(kept.cupboard, @world.cupboard)
      and kept.hand is none
  }

pub fn Game.free_play(seed: Int) -> Game { Game { world: World(seed) } }

pub fn Game.at_card_of(shift: Shift) -> Game {
  Game { world: shift.first_world(), attempt: Attempt { shift } }
}

pub fn Game.shift(self) -> Shift? { @attempt?.shift }

pub fn Game.is_over(self) -> Bool { @attempt is some(attempt) and attempt.is_over() }

// Whether to ask before leaving.
pub fn Game.has_work_to_lose(self) -> Bool {
  if @attempt is some(attempt) { attempt.phase is :in_time | :in_overtime } else { @is_touched }
}

// A pause doesn't keep the player from the tower, but anything else that stops a shift's clock
// does.
fn Game.takes_gestures(self) -> Bool {
  pace(@attempt?.phase, is_paused: false, @is_under_dialog) is :untimed | :on_the_clock
}

// The claims' own account of when a shift's clock is stopped, against which `pace` is checked. Free
// play has no clock to be off.
spec fn Game.is_off_the_clock(self) -> Bool {
  @attempt is some(attempt)
    and (attempt.phase is not :in_time | :in_overtime or @is_paused or @is_under_dialog)
}

// The line that says why overtime may be hopeless. It goes by the tray alone, and not by what's in
// the tower.
pub fn Game.shortage(self) -> Text? {
  claim (result is not none)
    == (@attempt is some(attempt)
      and attempt.phase is :lost | :in_overtime
      and attempt.shift.vital_supply() is some(tool)
      and @world.cupboard.left_of(tool) == :only(0))

  // Nobody is put off while they could still win, or told that they're out of what they never had.
  claim if result is not none and @attempt is some(attempt) {
    attempt.ticks_left() <= 0
      and result == attempt.shift.terms.shortage
      and attempt.shift.issued(attempt.shift.first_tool()) != :only(0)
      and not @world.cupboard.has(attempt.shift.first_tool())
  }

  attempt = try @attempt
  if attempt.phase is not :lost | :in_overtime { return none }
  if @world.cupboard.has(attempt.shift.first_tool()) { none } else { attempt.shift.terms.shortage }
}

pub fn Game.dismiss_card(edit self) {
  claim identical(@world, old @world)
  claim identical(self, old self)
    or (old @attempt is some(was)
      and was.phase == :at_card
      and @attempt == some(Attempt { shift: was.shift, phase: :in_time }))

  if edit @attempt is some(attempt) and attempt.phase == :at_card { attempt.phase = :in_time }
}

pub fn Game.start_overtime(edit self) {
  // Only a lost shift has overtime. It starts from the deadline's tower, clock and seconds held.
  claim if old @attempt is some(was) and was.phase == :lost {
    identical(some(@world), old @at_deadline)
      and @attempt == some(Attempt { ..was, phase: :in_overtime })
      and not @is_paused
  } else {
    identical(self, old self)
  }

  edit attempt = @attempt else return
  @world = @at_deadline.take() else return
  attempt.phase = :in_overtime
  @is_paused = false
}

// A hand that held on while a shift's clock was stopped could carry someone in no time at all. Free
// play has no clock to cheat, so its hand keeps hold.
fn Game.let_go_in_a_shift(edit self) {
  if @attempt is not none { @release() }
}

pub fn Game.toggle_pause(edit self) {
  claim identical(@attempt, old @attempt) and identical(@at_deadline, old @at_deadline)
  claim if old @is_off_the_clock() { identical(@world, old @world) }

  @let_go_in_a_shift()
  @is_paused = not @is_paused
}

pub fn Game.set_under_dialog(edit self, is_under_dialog: Bool) {
  claim identical(@attempt, old @attempt) and identical(@at_deadline, old @at_deadline)
  claim if old @is_off_the_clock() { identical(@world, old @world) }

  @let_go_in_a_shift()
  @is_under_dialog = is_under_dialog
}

// A press ends a pause, since nothing would seem to happen otherwise.
pub fn Game.press(edit self, tool: Tool, x: F64, y: F64) {
  claim if @is_off_the_clock() { identical(self, old self) }

  // All that it can do to the clock is to send the count of seconds held back to zero.
  claim identical(@attempt, old @attempt)
    or (old @attempt is some(was) and @attempt == some(Attempt { ..was, ticks_held: 0 }))

  if not @takes_gestures() { return }
  @is_paused = false
  @is_touched = true
  @world.press(tool, x, y)
  if edit @attempt is some(attempt) and not attempt.shift.is_met_by(@world.darkness) {
    attempt.ticks_held = 0
  }
}

pub fn Game.set_all_windows(edit self, is_open: Bool) {
  claim if @is_off_the_clock() { identical(self, old self) }
  claim identical(@attempt, old @attempt)

  if not @takes_gestures() { return }

  // Nothing is done off a shift's clock, so this starts it again. Free play has no clock to cheat,
  // so it stays paused.
  if @attempt is not none { @is_paused = false }
  @is_touched = true
  @world.windows.set_all(is_open)
}

pub fn Game.move_hand(edit self, x: F64, y: F64) {
  claim if old @is_off_the_clock() { identical(self, old self) }
  claim identical(@attempt, old @attempt)

  @world.move_hand(x, y)
}

pub fn Game.release(edit self) {
  claim if old @is_off_the_clock() { identical(self, old self) }
  claim identical(@attempt, old @attempt)

  @world.release()
}

pub fn Game.advance(edit self) {
  // Until the result, and in overtime, the tower moves only if the clock does.
  claim if old @attempt is some(was) and not was.is_over() {
    if old @is_off_the_clock() {
      identical(self, old self)
    } else {
      @attempt is some(now) and now.shift == was.shift and now.ticks == was.ticks + 1
    }
  }

  // A shift is won the moment that its goal is met, and is otherwise lost at its deadline.
  // Overtime is finished at that moment, and nothing else ends it.
  claim if old @attempt is some(was) and not old @is_off_the_clock() and @attempt is some(now) {
    is_met = now.shift.is_met_by(@world.darkness)
    is_kept_up = is_met and was.shift.is_met_by(old @world.darkness)
    is_done = is_met and now.ticks_held >= now.shift.ticks_to_hold()
    is_late = was.phase == :in_overtime
    now.ticks_held == (if is_kept_up { was.ticks_held + 1 } else { 0 })
      and (now.phase == :won) == (is_done and not is_late)
      and (now.phase == :lost) == (now.phase != :won and now.ticks == now.shift.deadline())
      and (now.phase == :finished) == (is_done and is_late)
      and (now.phase == :in_overtime) == (not is_done and is_late)
  }

  // What's kept for overtime is the tower as the losing tick left it.
  claim if @at_deadline is some(kept) { identical(kept, old @at_deadline else @world) }

  // The result is final, and so is the ink that it was given for.
  claim if old @attempt is some(was) and was.is_over() {
    identical(@attempt, old @attempt)
      and identical(@world.darkness.drops, old @world.darkness.drops)
  }

  match pace(@attempt?.phase, @is_paused, @is_under_dialog) {
    :stopped => {}
    :untimed => @world.advance()
    :on_the_clock => @advance_on_the_clock()

    // With no ink to spoil the picture, the crew can cheer.
    :after_result => if @world.darkness.drops.is_empty() { @world.advance() }
  }
}

fn Game.advance_on_the_clock(edit self) {
  proved require @attempt is not none and not @is_off_the_clock()

  edit attempt = @attempt else panic("only a shift has a clock")
  was_met = attempt.shift.is_met_by(@world.darkness)
  @world.advance()
  attempt.count_tick(was_met, attempt.shift.is_met_by(@world.darkness))
  if attempt.is_over() { @world.release() }
  if attempt.phase == :lost { @at_deadline = @world }
}
