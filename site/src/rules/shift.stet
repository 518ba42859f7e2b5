// The four jobs: how each starts, what's issued for it, and what it asks for.
import ./crew
import ./cupboard { Allowance, Cupboard }
import ./darkness { Darkness }
import ./dice { Dice }
import ./drop { Drop, ticks_per_second }
import ./hand { Tool }
import ./light
import ./tower
import ./windows { Windows }
import ./world { World }

// The goal has to be kept up for `seconds_to_hold`. The crew are slow to get going from the lobby,
// which is what puts Rush Job well out of their reach.
pub table Shift | title: Str | seconds: Int | seconds_to_hold: Int | only_skylights: Bool
    | starts_in_lobby: Bool {
  bubble_bath  | "Bubble Bath"  | 180 | 0  | true  | false
  last_tuesday | "Last Tuesday" | 120 | 0  | true  | true
  rush_job     | "Rush Job"     | 150 | 0  | false | true
  lights_out   | "Lights Out"   | 60  | 10 | false | false
}

claim every shift: Shift { 0 < shift.seconds <= 4 * 60 }

pub table issued(shift: Shift, tool: Tool) -> Allowance {
  :bubble_bath  | :soap  => :only(90 * ticks_per_second)
  :last_tuesday | :lamp  => :only(30)
  :rush_job     | :water => :only(30 * ticks_per_second)
  :rush_job     | :glove => :unlimited
  :lights_out   | :night => :only(3 * ticks_per_second)
  :lights_out   | :wax   => :only(5 * ticks_per_second)
  :lights_out   | :peel  => :only(6)
  _             | _      => :only(0)
}

// The supply that the player starts out holding.
pub table first_tool(shift: Shift) -> Tool {
  :bubble_bath  => :soap
  :last_tuesday => :lamp
  :rush_job     => :water
  :lights_out   => :night
}

pub table Shortage | tool: Tool | line: Str {
  soap             | :soap      | "Out of soap. This may be hopeless."
  lamps            | :lamp      | "Out of lamps. This may be hopeless."
  night            | :night     | "Out of Night. This may be hopeless."
}

// Rush Job has none, since the crew can finish it by themselves.
pub table possible_shortage(shift: Shift) -> Shortage? {
  :bubble_bath  => :soap
  :last_tuesday => :lamps
  :rush_job     => none
  :lights_out   => :night
}

// Each is along the floor from a cleaner, which leaves just time to wax its ink down.
pub fn Shift.is_marked(self, room: Int) -> Bool { self == :lights_out and room is 3 | 11 | 16 }

pub fn Shift.deadline(self) -> Int { @seconds * ticks_per_second }
pub fn Shift.ticks_to_hold(self) -> Int { @seconds_to_hold * ticks_per_second }

// The last shift leads back to the first.
pub fn Shift.next(self) -> Shift { Shift.all[(Int(self) + 1) % Shift.all.size] }

const seed = 0
const flood_depth = 48.0
const share_that_is_caked = 0.4

pub fn Shift.first_world(self) -> World {
  var world = World(seed, ink: @first_ink())
  world.windows = Windows(only_skylights: @only_skylights)
  world.cupboard = Cupboard.stocked(tool => issued(self, tool))
  if @starts_in_lobby { crew.gather_in_lobby(edit world.people) }
  world
}

fn Shift.first_ink(self) -> List<Drop> {
  var dice = Dice(seed)
  full = darkness.drop_for_each_tile(edit dice)
  match self {
    :bubble_bath => full.filter(drop => drop.y > tower.floor_y(0) - flood_depth)
    :last_tuesday => full.filter_map(drop => as_stain(drop, edit dice))
    :rush_job => full
    :lights_out => []
  }
}

fn as_stain(drop: Drop, edit dice: Dice) -> Drop? {
  is_in_reach = tower.floor_at(drop.y) > tower.top_floor - 3 and not tower.is_in_shaft(drop.x)
  if not is_in_reach or not dice.chance(share_that_is_caked) { return none }
  var stain = drop
  stain.become(:dried)
  stain
}

// How many rooms are as Lights Out wants them.
pub data Rooms { marked_unlit: Int, others_lit: Int }

pub fn Shift.rooms_in_order(self, brightness: [Int]) -> Rooms {
  var rooms = Rooms { marked_unlit: 0, others_lit: 0 }
  for room, level in brightness {
    if @is_marked(room) and level != light.fully_lit { rooms.marked_unlit += 1 }
    if not @is_marked(room) and level == light.fully_lit { rooms.others_lit += 1 }
  }

  rooms
}

// Whether the tower is as the shift wants it at this moment.
pub fn Shift.is_met_by(self, dark: Darkness) -> Bool {
  claim if self != :lights_out { result == dark.drops.is_empty() }
  claim if self == :lights_out {
    result == (every room in 0..tower.room_count {
      @is_marked(room) == (any drop in dark.drops { light.is_in(drop, room) })
    })
  }

  if self != :lights_out { return dark.drops.is_empty() }
  for room, level in light.by_room(dark) {
    if @is_marked(room) == (level == light.fully_lit) { return false }
  }

  true
}
