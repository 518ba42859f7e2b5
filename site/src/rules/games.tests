// Whole games with a meddling player, in which every tick is watched.
import ./crew
import ./dice { Dice }
import ./hand { Tool }
import ./person { Person }
import ./staging { puddle }
import ./tower
import ./world { World }

// `ticks_down` has how long each person's present mishap has lasted.
data Game { world: World, ticks_down: List<Int> }

fn Game.new(take world: World) -> Game {
  Game { ticks_down: List.filled(world.people.size, 0), world }
}

fn Game.run(edit self, ticks: Int) {
  for _ in 0..ticks {
    were_rising = @world.people.map(person => person.activity == :rising)
    @world.advance()
    for number, person in @world.people {
      // Someone can get up and slip again in the same tick, which starts another mishap.
      has_risen = were_rising[number] and person.activity != :rising
      is_down = person.activity is :stuck | :skidding | :leaping | :tumbling | :sprawled | :rising
      @ticks_down[number] = if is_down and not has_risen { @ticks_down[number] + 1 } else { 0 }
      expect @ticks_down[number] <= 10 * 60
      expect (person.activity == :dangling) == (@world.hand?.holding == some(number))
      expect is_in_place(person)
    }

    // Worn ink is never more than a body's length from its wearer's feet.
    for drop in @world.darkness.drops {
      if drop.form is not :on_shoes | :on_clothes { continue }
      wearer = @world.people[drop.wearer]
      expect (drop.x - wearer.x).hypot(drop.y - wearer.y) < 45.0
    }
  }
}

// Everyone is indoors, and has a floor under them unless they're on their way somewhere.
fn is_in_place(person: Person) -> Bool {
  inside = tower.interior(person.floor())
  if not (inside.left < person.x < inside.right and 0.0 < person.y <= 720.0) { return false }
  if person.activity is :tumbling | :leaping | :dangling | :on_stairs { return true }
  person.y == inside.bottom and not tower.is_over_shaft(person.x, person.y)
}

fn below(edit dice: Dice, limit: Int) -> Int { dice.between(0.0, F64(limit)).to_int_clamped() }

// Presses, holds, drags, and perhaps lets go. Half of the presses are aimed at someone.
fn Game.meddle(edit self, edit dice: Dice) {
  victim = @world.people[below(edit dice, @world.people.size)]
  (x, y) = if dice.chance(0.5) {
    (victim.x + dice.wobble(10.0), victim.y - 15.0)
  } else {
    (dice.between(-50.0, 560.0), dice.between(-50.0, 740.0))
  }

  @world.press(Tool.all[below(edit dice, Tool.all.size)], x, y)
  @run(1 + below(edit dice, 60))
  @world.move_hand(x + dice.wobble(128.0), y + dice.wobble(128.0))
  @run(below(edit dice, 20))
  if dice.chance(0.5) { @world.release() }
}

fn Game.finish(edit self) {
  @world.windows.set_all(true)
  @finish_within(600)
}

fn Game.finish_within(edit self, seconds: Int) {
  @world.release()
  for _ in 0..seconds {
    if @world.darkness.drops.is_empty() { break }
    @run(60)
  }

  expect @world.darkness.drops.is_empty()
}

fn Game.with_puddles(seed: Int, edit dice: Dice) -> Game {
  drops = tower.floors.flat_map(floor => puddle(floor, dice.between(220.0, 400.0), 4, 2))
  Game(World { ..staging.deserted(drops, seed: seed), people: crew.hire(edit dice) })
}

test "after any meddling, each mishap is over in ten seconds and the crew finish" (seed: Int) {
  set_time_limit(300s)
  var dice = Dice(seed), game = Game.with_puddles(seed, edit dice)
  for _ in 0..40 { game.meddle(edit dice) }
  game.finish()
}

test "the crew finish by either lobby window, whichever others are or were open" (seed: Int) {
  set_time_limit(600s)
  var dice = Dice(seed), game = Game.with_puddles(seed, edit dice)
  restlessness = dice.roll()
  for _ in 0..40 {
    game.meddle(edit dice)
    if dice.chance(restlessness) {
      game.world.windows.toggle(below(edit dice, tower.window_count))
    }
  }

  way_out = below(edit dice, 2)
  if not game.world.windows.is_open[way_out] { game.world.windows.toggle(way_out) }
  game.finish_within(15 * 60)
}

test "a brim full tower is finished too, with nobody down for long" {
  set_time_limit(300s)
  var dice = Dice(4), game = Game(World(4))
  game.world.windows.set_all(true)
  for _ in 0..100 { game.meddle(edit dice) }
  game.finish()
}

test "someone who's drenched in wax among peels keeps getting up, and is free in the end" {
  (role, x) = (each(person.Role.all), each(24.0, 250.0, 334.0, 378.0))
  var game = Game(staging.staffed(puddle(2, x - 12.0, 6, 4), role, 2, x))
  for step in 0..16 { game.world.press(:peel, x + 6.0 * F64(step), 550.0) }
  game.world.press(:wax, x, 530.0)
  var ticks_stuck = 0
  for _ in 0..20 * 60 {
    game.world.move_hand(game.world.people[0].x, game.world.people[0].y - 20.0)
    game.run(1)
    if game.world.people[0].activity == :stuck { ticks_stuck += 1 }
  }

  expect ticks_stuck > 5 * 60

  // A splash lasts for under 3 seconds, wax for 45, and the last mishap for 10.
  game.world.release()
  game.run(58 * 60)
  for _ in 0..60 * 60 {
    game.run(1)
    expect game.world.people[0].activity != :stuck
  }
}

test "a fall down the lift shaft is over in ten seconds, wherever the lift is going" {
  set_time_limit(120s)
  var world = staging.deserted([])
  world.lift.y = tower.floor_y(each(tower.floors))
  world.lift.bound_for = each(0, tower.top_floor)
  for floor in tower.floors {
    for x in [336.0, 350.0, tower.shaft_middle, 375.0] {
      for vy in [-7.0, 0.0, 7.0] {
        var faller = Person(:cleaner, floor, x)
        faller.launch(:tumbling, 0.0, vy)
        world.people.push(faller)
      }
    }
  }

  var game = Game(world)
  game.run(11 * 60)
}
