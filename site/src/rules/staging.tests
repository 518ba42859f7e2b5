// Small worlds for the rules' tests, and the steps that those tests share.
import ./hand { Tool }
import ./person { Person, Role }
import ./darkness { Darkness }
import ./dice { Dice }
import ./drop { Drop, Form }
import ./game { Game }
import ./shift { Shift }
import ./tower
import ./world { World }

// A drop of this form, if there's space for one at that point.
pub fn try_placing(form: Form, x: F64, y: F64, quirk: F64 = 0.5) -> Drop? {
  var drop = try Drop.at(x, y, quirk: quirk)
  drop.become(form)
  drop
}

pub fn placed(form: Form, x: F64, y: F64, quirk: F64 = 0.5) -> Drop {
  try_placing(form, x, y, quirk: quirk) else panic("that's in a wall")
}

// A block of drops that rests on a floor, starting at `left`.
pub fn puddle(
  floor: tower.Floor,
  left: F64,
  across: Int,
  deep: Int,
  form: Form = :wet,
) -> List<Drop> {
  var drops = List<Drop>(), dice = Dice(7)
  for index in 0..across * deep {
    x = left + F64(index % across) * 8.0 + dice.roll()
    y = tower.floor_y(floor) - 3.5 - F64(index / across) * 8.0
    drops.push(placed(form, x, y, quirk: dice.roll()))
  }

  drops
}

// A row of stains on a floor. Those that have burned are as soot leaves them when it settles.
pub fn crust(floor: tower.Floor, left: F64, across: Int, has_burned: Bool) -> List<Drop> {
  var stains = puddle(floor, left, across, 1, form: if has_burned { :smoldering } else { :wet })
  for edit stain in stains { stain.become(:dried) }
  stains
}

// A tower with nobody in it, and just these drops.
pub fn deserted(take drops: List<Drop>, seed: Int = 1) -> World {
  World { darkness: Darkness(drops), dice: Dice(seed) }
}

// The same, with one person, who faces east.
pub fn staffed(take drops: List<Drop>, role: Role, floor: tower.Floor, x: F64) -> World {
  World { ..deserted(drops), people: [Person(role, floor, x)] }
}

// A shift whose card has just been dismissed.
pub fn started(job: Shift) -> Game {
  var game = Game.at_card_of(job)
  game.dismiss_card()
  game
}

// A whole number from zero up to the limit, but never the limit itself.
pub fn below(edit dice: Dice, limit: Int) -> Int { dice.between(0.0, F64(limit)).to_int_clamped() }

pub fn run(edit world: World, seconds: Int) {
  for _ in 0..seconds * 60 { world.advance() }
}

// Runs until the tower has no ink left, or the time is up.
pub fn finishes_within(edit world: World, seconds: Int) -> Bool {
  for _ in 0..seconds {
    run(edit world, 1)
    if world.darkness.drops.is_empty() { return true }
  }

  false
}

pub fn hold(edit world: World, tool: Tool, x: F64, y: F64, seconds: Int) {
  world.press(tool, x, y)
  run(edit world, seconds)
  world.release()
}

pub fn count(world: World, form: Form) -> Int {
  world.darkness.drops.count(drop => drop.form == form)
}

pub fn ink_on(world: World, floor: Int) -> Int {
  world.darkness.drops.count(drop => tower.floor_at(drop.y) == floor)
}
