// A player who can win each shift, by gestures alone and at a human's pace. They look at the tower
// as a person would, and act at most once a beat.
import ./dice { Dice }
import ./drop { Drop }
import ./game { Game, Phase }
import ./hand { Tool }
import ./shift { Shift }
import ./staging { below, started }
import ./tower

pub const ticks_in_a_beat = 12

// That's 0.6 seconds. Picking a supply and opening the windows count as presses too.
const beats_between_presses = 3

pub type Gesture = pick(Tool) | open_windows | press(F64, F64) | drag(F64, F64) | release | wait

// `gestures` has all that they've done, so that it can be done again in a page.
pub data Player {
  game: Game,
  tool: Tool,
  dice: Dice,
  gestures: List<Gesture> = [],
  beats_since_press: Int = 0,
}

// The seed varies how soon they start, and where they look first.
pub fn play(job: Shift, seed: Int) -> Player {
  var player = Player { game: started(job), tool: job.first_tool(), dice: Dice(seed) }
  player.wait(seed)
  if job == :lights_out { player.wax_ink_into_marked_rooms() } else { player.make(:open_windows) }
  while not player.game.is_over() {
    match job {
      :bubble_bath => player.soap_a_puddle()
      :last_tuesday => player.light_a_stain()
      :rush_job => player.clear_highest_floor()
      :lights_out => player.wait(1)
    }
  }

  player
}

fn Player.make(edit self, gesture: Gesture) {
  if gesture is :pick(_) | :open_windows | :press(_, _) {
    @wait(beats_between_presses - @beats_since_press)
    @beats_since_press = 0
  }

  if @game.is_over() { return }
  @gestures.push(gesture)
  match gesture {
    :pick(tool) => @tool = tool
    :open_windows => @game.set_all_windows(true)
    :press(x, y) => @game.press(@tool, x, y)
    :drag(x, y) => @game.move_hand(x, y)
    :release => @game.release()
    :wait => {
      for _ in 0..ticks_in_a_beat { @game.advance() }
      @beats_since_press += 1
    }
  }
}

fn Player.wait(edit self, beats: Int) {
  for _ in 0..beats { @make(:wait) }
}

// A pointer lands on a whole pixel, and this one keeps clear of the windows.
fn Player.press(edit self, tool: Tool, x: F64, y: F64) {
  if tool != @tool { @make(:pick(tool)) }
  inside = tower.interior(tower.floor_at(y))
  @make(:press(x.clamp(inside.left + 8.0, inside.right - 8.0).round(), y.round()))
  @wait(1)
}

fn Player.drag(edit self, x: F64, y: F64) {
  from = copy @game.world.hand else return
  beats = ((x - from.x).hypot(y - from.y) / 40.0).ceil().to_int_clamped(1)
  for beat in 1..=beats {
    share = F64(beat) / F64(beats)
    @make(:drag((from.x + (x - from.x) * share).round(), (from.y + (y - from.y) * share).round()))
    @wait(1)
  }
}

fn Player.settled_ink(self) -> List<Drop> {
  @game.world.darkness.drops.filter(drop => drop.form is :wet | :dried and drop.vy.abs() < 1.0)
}

fn Player.one_of(edit self, drops: [Drop]) -> Drop? { drops.get(below(edit @dice, drops.size)) }

// Pours from one end of these drops to the other.
fn Player.pour_along(edit self, tool: Tool, drops: [Drop], y: F64) {
  places = drops.map(drop => drop.x)
  @press(tool, places.min() else return, y)
  @drag(places.max() else return, y)
  @make(:release)
}

fn Player.soap_a_puddle(edit self) {
  ink = @settled_ink()
  target = @one_of(ink) else return @wait(1)
  floor = tower.floor_at(target.y)
  puddle = ink.filter(drop => drop.is_on(floor) and (drop.x - target.x).abs() < 90.0)
  @pour_along(:soap, puddle, target.y - 8.0)
}

fn Player.light_a_stain(edit self) {
  lamps = @game.world.props.filter(lamp => lamp.ticks_left > 200)
  unheated = @settled_ink().filter(drop => {
    not lamps.any(lamp => drop.is_on(tower.floor_at(lamp.y)) and (lamp.x - drop.x).abs() < 50.0)
  })

  target = @one_of(unheated) else return @wait(1)
  @press(:lamp, target.x, tower.floor_y(tower.floor_at(target.y)) - 8.0)
  @make(:release)
  @wait(5)
}

// Washes down its stains, and sweeps one side of it out of the window.
fn Player.clear_highest_floor(edit self) {
  ink = @settled_ink()

  // The first of a full tower runs out by itself.
  if @game.world.darkness.drops.size > 1200 { return @wait(1) }
  highest = ink.min_by(drop => drop.y) else return @wait(1)
  floor = tower.floor_at(highest.y)
  inside = tower.interior(floor)
  @pour_along(
    :water,
    ink.filter(drop => drop.is_on(floor) and drop.form == :dried),
    inside.top + 8.0,
  )

  left = @settled_ink().filter(drop => drop.is_on(floor))
  target = @one_of(left) else return
  is_west = target.x < 290.0
  side = left.filter(drop => (drop.x < 290.0) == is_west).map(drop => drop.x)
  (from, to) = if is_west {
    ((side.max() else return) + 15.0, inside.left + 4.0)
  } else {
    ((side.min() else return) - 15.0, inside.right - 4.0)
  }

  // Pressing just under the boards picks nobody up.
  @press(:glove, from, inside.bottom + 9.0)
  @drag(from, inside.bottom - 4.0)
  @drag(to, inside.bottom - 4.0)
  @drag(to, inside.bottom - 22.0)
  @drag(to, inside.bottom - 40.0)
  @make(:release)
}

// A mop can't shift ink that's waxed down.
fn Player.wax_ink_into_marked_rooms(edit self) {
  for (tool, beats) in [(Tool.night, 0), (Tool.wax, 3)] {
    for number, room in tower.rooms {
      if not Shift.lights_out.terms.goal.marks(number) { continue }
      if tool != @tool { @make(:pick(tool)) }
      @make(:press(room.area.middle_x(), room.area.middle_y() + 10.0))
      @wait(beats)
      @make(:release)
    }
  }
}

test "each shift can be won with a fifth of its time and of each allowance to spare" {
  set_time_limit(300s)
  job = each(Shift.all)
  game = play(job, each(0, 1, 2)).game
  attempt = game.attempt else panic("this is a shift")
  expect attempt.phase == :won and attempt.ticks_left() * 5 >= job.deadline()
  for tool in Tool.all {
    :only(issued) = job.issued(tool) else continue
    expect game.world.cupboard.left_of(tool) is :only(left) and left * 5 >= issued
  }
}

// Opens them all after `delay` ticks. After that, each second may bring a press on one of them.
fn work_only_windows(job: Shift, delay: Int, restlessness: F64, edit dice: Dice) {
  var game = started(job)
  for tick in 0..job.deadline() {
    expect game.attempt?.phase == some(Phase.in_time)
    if tick == delay { game.set_all_windows(true) }
    if tick % 60 == 0 and dice.chance(restlessness) {
      pane = tower.openings[below(edit dice, 20)].area
      game.press(job.first_tool(), pane.middle_x(), pane.middle_y())
    }

    game.advance()
    expect game.world.darkness.drops.size + game.world.darkness.sky.darkness() == 4663
  }

  expect game.attempt?.phase == some(Phase.lost)
  expect game.world.cupboard == job.first_world().cupboard
}

test "opening every window and waiting loses each shift at its deadline" {
  set_time_limit(300s)
  var dice = Dice(0)
  work_only_windows(each(Shift.all), each(0, 45), 0.0, edit dice)
}

test "opening and shutting windows at random loses each shift too" {
  set_time_limit(300s)
  var dice = Dice(1)
  work_only_windows(each(Shift.all), 10, each(0.05, 0.5), edit dice)
}

test "the crew finish Rush Job in overtime just as they would have with no deadline" {
  set_time_limit(300s)
  var world = Shift.rush_job.first_world(), ticks = 0
  world.windows.set_all(true)
  while not world.darkness.drops.is_empty() {
    world.advance()
    ticks += 1
  }

  var game = started(:rush_job)
  game.set_all_windows(true)
  while not game.is_over() { game.advance() }
  for _ in 0..600 { game.advance() }
  game.start_overtime()
  while not game.is_over() { game.advance() }
  expect game.attempt is some(attempt) and attempt.phase == :finished and attempt.ticks == ticks
  expect game.world == world
}
