// Whole games with a meddling player, in which every tick is watched.
import ./crew
import ./dice { Dice }
import ./hand { Tool }
import ./person { Person }
import ./staging { below, puddle }
import ./tower
import ./world { World }

// A world that's checked after each tick. `ticks_down` has how long each person's present mishap
// has lasted.
data Watched { world: World, ticks_down: List<Int> }

fn Watched.new(take world: World) -> Watched {
  Watched { ticks_down: List.filled(world.people.size, 0), world }
}

fn Watched.run(edit self, ticks: Int) {
  for _ in 0..ticks {
    were_rising = @world.people.map(person => person.activity == :rising)
    @world.advance()
    for number, person in @world.people {
      // Someone can get up and slip again in the same tick, which starts another mishap.
      has_risen = were_rising[number] and person.activity != :rising
      is_down = person.activity is :stuck | :skidding | :leaping | :tumbling | :sprawled | :rising
      @ticks_down[number] = if is_down and not has_risen { @ticks_down[number] + 1 } else { 0 }
      expect @ticks_down[number] <= 10 * 60
      expect (person.activity == :dangling) == (@world.hand?.holding == some(number))
      expect is_in_place(person)
    }

    // Worn ink is never more than a body's length from its wearer's feet.
    for drop in @world.darkness.drops {
      if drop.form is not :on_shoes | :on_clothes { continue }
      wearer = @world.people[drop.wearer]
      expect (drop.x - wearer.x).hypot(drop.y - wearer.y) < 45.0
    }
  }
}

// Everyone is indoors, and has a floor under them unless they're on their way somewhere.
fn is_in_place(person: Person) -> Bool {
  inside = tower.interior(person.floor())
  if not (inside.left < person.x < inside.right and 0.0 < person.y <= 720.0) { return false }
  if person.activity is :tumbling | :leaping | :dangling | :on_stairs { return true }
  person.y == inside.bottom and not tower.is_over_shaft(person.x, person.y)
}

// Presses, holds, drags, and perhaps lets go. Half of the presses are aimed at someone.
fn Watched.meddle(edit self, edit dice: Dice) {
  victim = @world.people[below(edit dice, @world.people.size)]
  (x, y) = if dice.chance(0.5) {
    (victim.x + dice.wobble(10.0), victim.y - 15.0)
  } else {
    (dice.between(-50.0, 560.0), dice.between(-50.0, 740.0))
  }

  @world.press(Tool.all[below(edit dice, Tool.all.size)], x, y)
  @run(1 + below(edit dice, 60))
  @world.move_hand(x + dice.wobble(128.0), y + dice.wobble(128.0))
  @run(below(edit dice, 20))
  if dice.chance(0.5) { @world.release() }
}

fn Watched.finish(edit self) {
  @world.windows.set_all(true)
  @finish_within(600)
}

fn Watched.finish_within(edit self, seconds: Int) {
  @world.release()
  for _ in 0..seconds {
    if @world.darkness.drops.is_empty() { break }
    @run(60)
  }

  expect @world.darkness.drops.is_empty()
}

fn Watched.with_puddles(seed: Int, edit dice: Dice) -> Watched {
  drops = tower.floors.flat_map(floor => puddle(floor, dice.between(220.0, 400.0), 4, 2))
  Watched(World { ..staging.deserted(drops, seed: seed), people: crew.hire(edit dice) })
}

test "after any meddling, each mishap is over in ten seconds and the crew finish" (seed: Int) {
  set_time_limit(300s)
  var dice = Dice(seed), watched = Watched.with_puddles(seed, edit dice)
  for _ in 0..40 { watched.meddle(edit dice) }
  watched.finish()
}

test "the crew finish by either lobby window, whichever others are or were open" (seed: Int) {
  set_time_limit(600s)
  var dice = Dice(seed), watched = Watched.with_puddles(seed, edit dice)
  restlessness = dice.roll()
  for _ in 0..40 {
    watched.meddle(edit dice)
    if dice.chance(restlessness) {
      watched.world.windows.toggle(below(edit dice, tower.window_count))
    }
  }

  way_out = below(edit dice, 2)
  if not watched.world.windows.is_open[way_out] { watched.world.windows.toggle(way_out) }
  watched.finish_within(15 * 60)
}

test "a brim full tower is finished too, with nobody down for long" {
  set_time_limit(300s)
  var dice = Dice(4), watched = Watched(World(4))
  watched.world.windows.set_all(true)
  for _ in 0..100 { watched.meddle(edit dice) }
  watched.finish()
}

test "someone who's drenched in wax among peels keeps getting up, and is free in the end" {
  (role, x) = (each(person.Role.all), each(24.0, 250.0, 334.0, 378.0))
  var watched = Watched(staging.staffed(puddle(2, x - 12.0, 6, 4), role, 2, x))
  for step in 0..16 { watched.world.press(:peel, x + 6.0 * F64(step), 550.0) }
  watched.world.press(:wax, x, 530.0)
  var ticks_stuck = 0
  for _ in 0..20 * 60 {
    watched.world.move_hand(watched.world.people[0].x, watched.world.people[0].y - 20.0)
    watched.run(1)
    if watched.world.people[0].activity == :stuck { ticks_stuck += 1 }
  }

  expect ticks_stuck > 5 * 60

  // A splash lasts for under 3 seconds, wax for 45, and the last mishap for 10.
  watched.world.release()
  watched.run(58 * 60)
  for _ in 0..60 * 60 {
    watched.run(1)
    expect watched.world.people[0].activity != :stuck
  }
}

test "a fall down the lift shaft is over in ten seconds, wherever the lift is going" {
  set_time_limit(120s)
  var world = staging.deserted([])
  world.lift.y = tower.floor_y(each(tower.floors))
  world.lift.bound_for = each(0, tower.top_floor)
  for floor in tower.floors {
    for x in [336.0, 350.0, tower.shaft_middle, 375.0] {
      for vy in [-7.0, 0.0, 7.0] {
        var faller = Person(:cleaner, floor, x)
        faller.launch(:tumbling, 0.0, vy)
        world.people.push(faller)
      }
    }
  }

  var watched = Watched(world)
  watched.run(11 * 60)
}
