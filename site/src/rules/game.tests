import ./best_times { BestTimes }
import ./darkness { Darkness }
import ./staging { placed, started }
import ./tower

fn run(edit game: Game, ticks: Int) {
  for _ in 0..ticks { game.advance() }
}

fn attempt_of(game: Game) -> Attempt { game.attempt else panic("this is free play") }

// Lights Out with no crew, so that ink stays where it's put.
fn unstaffed() -> Game {
  var game = started(:lights_out)
  game.world.people.clear()
  game
}

fn darken(edit game: Game, room: Int) {
  area = tower.rooms[room].area
  game.press(:night, area.middle_x(), area.middle_y())
  game.release()
}

fn darken_marked_rooms(edit game: Game) {
  for room in [3, 11, 16] { darken(edit game, room) }
}

test "nothing happens in a shift at its card or under a dialog" {
  var game = Game.at_card_of(each(Shift.all))
  if each(true, false) {
    game.dismiss_card()
    game.set_under_dialog(true)
  }

  before = copy game
  for tool in Tool.all { game.press(tool, 250.0, 690.0) }
  game.set_all_windows(true)
  run(edit game, 10)
  expect game == before
}

test "a pause lets go of whoever is held, so they can't be carried off the clock" {
  var game = started(:rush_job)
  game.press(:glove, game.world.people[0].x, 700.0)
  expect game.world.people[0].activity == :dangling
  game.toggle_pause()
  paused = copy game
  game.move_hand(250.0, 100.0)
  run(edit game, 10)
  game.release()
  expect game == paused and game.world.people[0].activity == :tumbling
}

test "a press or swinging the windows starts a paused shift's clock again" {
  var game = started(:bubble_bath)
  game.toggle_pause()
  if each(true, false) { game.press(:soap, 250.0, 690.0) } else { game.set_all_windows(true) }
  run(edit game, 10)
  expect attempt_of(game).ticks == 10
}

test "one drop in an unmarked room sends nine seconds back to zero" {
  var game = unstaffed()
  darken_marked_rooms(edit game)
  run(edit game, 9 * 60)
  expect attempt_of(game).ticks_held == 9 * 60

  darken(edit game, 0)
  expect attempt_of(game).ticks_held == 0
  run(edit game, 2 * 60)
  expect attempt_of(game).ticks_held == 0 and attempt_of(game).phase == :in_time
}

test "ten seconds that end exactly at the deadline win, and any later ten lose" {
  (first_tick, phase) = each((50 * 60, Phase.won), (50 * 60 + 1, Phase.lost))
  var game = unstaffed()
  run(edit game, first_tick)
  darken_marked_rooms(edit game)
  run(edit game, 60 * 60 - first_tick - 1)
  expect attempt_of(game).phase == :in_time
  run(edit game, 1)
  expect attempt_of(game).phase == phase and attempt_of(game).ticks_left() == 0
}

test "a last drop that leaves on the last tick wins, and one that's a tick later loses" {
  (ticks_left, phase) = each((1, Phase.won), (0, Phase.lost))
  var game = started(:rush_job)
  game.world.people.clear()
  game.world.darkness = Darkness([placed(:wet, 12.0, 688.0)])
  game.attempt = Attempt { ..attempt_of(game), ticks: 150 * 60 - 1 }
  run(edit game, 1 - ticks_left)
  game.set_all_windows(true)
  run(edit game, 60)
  expect attempt_of(game).phase == phase and attempt_of(game).ticks == 150 * 60
}

test "a result is final, and the ink stays as it was" {
  var game = unstaffed()
  darken_marked_rooms(edit game)
  game.press(:wax, -100.0, 0.0)
  run(edit game, 10 * 60)
  finished = copy game
  expect attempt_of(game).phase == :won and not game.has_work_to_lose()

  darken(edit game, 0)
  game.set_all_windows(true)
  game.dismiss_card()
  run(edit game, 60 * 60)
  expect game == finished
}

test "free play has work to lose once it's touched, and a shift once its card is dismissed" {
  var free = Game.free_play(1)
  run(edit free, 1)
  expect not free.has_work_to_lose() and not Game.at_card_of(:rush_job).has_work_to_lose()
  if each(true, false) { free.press(:water, 250.0, 690.0) } else { free.set_all_windows(true) }
  expect free.has_work_to_lose() and started(:rush_job).has_work_to_lose()
}

// Lights Out, lost with its goal kept up for this long.
fn lost_after_holding(ticks: Int) -> Game {
  var game = unstaffed()
  run(edit game, 60 * 60 - ticks)
  darken_marked_rooms(edit game)
  run(edit game, ticks)
  expect attempt_of(game).phase == :lost
  game
}

test "overtime begins with the tower as the deadline left it, however long the card was up" {
  set_time_limit(120s)
  job = each(Shift.all)
  var game = started(job)
  game.attempt = Attempt { ..attempt_of(game), ticks: job.deadline() - 30 }
  game.set_all_windows(true)
  game.press(if job == :lights_out { :wax } else { job.first_tool() }, 250.0, 690.0)
  run(edit game, 30)
  lost = copy game
  expect attempt_of(lost).phase == :lost

  // Only Lights Out can be lost in a spotless tower, where the crew don't keep still.
  run(edit game, 60 * 60)
  expect (game.world.people != lost.world.people) == (job == :lights_out)
  game.press(job.first_tool(), 250.0, 690.0)
  game.set_all_windows(false)
  game.toggle_pause()

  game.start_overtime()
  expect game.world == lost.world and game.has_work_to_lose()
  expect attempt_of(game).ticks_of_overtime() == 0
  run(edit game, 10)
  expect game.world != lost.world and attempt_of(game).ticks_of_overtime() == 10
}

test "overtime carries on the seconds held, and finishes the shift without winning it" {
  held = each(1, 4 * 60, 10 * 60 - 1)
  var game = lost_after_holding(held)
  game.start_overtime()
  run(edit game, 10 * 60 - held - 1)
  expect attempt_of(game).phase == :in_overtime
  run(edit game, 1)
  expect attempt_of(game).phase == :finished and attempt_of(game).ticks == 70 * 60 - held
  expect not game.has_work_to_lose()

  var best = BestTimes()
  best.add_result(attempt_of(game))
  expect best == BestTimes()

  finished = copy game
  game.start_overtime()
  darken(edit game, 0)
  run(edit game, 60)
  expect game == finished
}

test "overtime has no limit, and a stray drop still sends the seconds held back to zero" {
  set_time_limit(120s)
  var game = lost_after_holding(4 * 60)
  game.start_overtime()
  darken(edit game, 0)
  expect attempt_of(game).ticks_held == 0
  run(edit game, 61 * 60 * 60)
  expect attempt_of(game).phase == :in_overtime
  expect attempt_of(game).ticks_of_overtime() == 61 * 60 * 60
}

test "a last drop that leaves a tick too late finishes the shift in overtime" {
  var game = started(:rush_job)
  game.world.people.clear()
  game.world.darkness = Darkness([placed(:wet, 12.0, 688.0)])
  game.attempt = Attempt { ..attempt_of(game), ticks: 150 * 60 - 1 }
  run(edit game, 1)
  game.start_overtime()
  game.set_all_windows(true)
  run(edit game, 60)
  expect attempt_of(game).phase == :finished and attempt_of(game).ticks == 150 * 60 + 1
}

test "in overtime a tap costs the same, and a pause or a dialog stops the clock and the pour" {
  var game = lost_after_holding(60)
  game.start_overtime()
  game.press(:wax, -100.0, 0.0)
  expect game.world.cupboard.left_of(:wax) == :only(5 * 60 - 6) and game.world.hand is not none
  if each(true, false) { game.toggle_pause() } else { game.set_under_dialog(true) }
  stopped = copy game
  run(edit game, 60)
  expect game == stopped and game.world.hand is none
}

test "only a lost shift has overtime" {
  var won = unstaffed()
  darken_marked_rooms(edit won)
  run(edit won, 10 * 60)
  expect attempt_of(won).phase == :won
  for before in [won, Game.free_play(1), Game.at_card_of(:lights_out), started(:lights_out)] {
    var game = copy before
    game.start_overtime()
    expect game == before
  }
}

test "in free play a pause or a dialog keeps hold of someone, and the windows don't end a pause" {
  var game = Game.free_play(1)
  game.press(:glove, game.world.people[0].x, 700.0)
  game.set_under_dialog(true)
  game.set_under_dialog(false)
  game.toggle_pause()
  game.set_all_windows(true)
  expect game.world.people[0].activity == :dangling
  expect game.is_paused and game.world.windows.are_all_open()
}
