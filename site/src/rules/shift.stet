// The four jobs: what each says, how it starts, what's issued for it, and what it asks for.
import ./crew
import ./cupboard { Allowance, Cupboard }
import ./darkness { Darkness }
import ./dice { Dice }
import ./drop { Drop, ticks_per_second }
import ./goal { Goal }
import ./hand { Tool }
import ./light
import ./tower
import ./windows { Windows }
import ./world { World }

// To add a shift, write its terms, give it a row here and a line in `vital_supply`, and see that
// the claims of `is_met_by` fit it. Best times are saved under these names, so don't change one.
pub table Shift | terms: Terms {
  bubble_bath   | bubble_bath_terms
  last_tuesday  | last_tuesday_terms
  rush_job      | rush_job_terms
  lights_out    | lights_out_terms
}

claim every shift: Shift { 0 < shift.terms.seconds <= 4 * 60 }

// The `summary` is for the list of shifts, and the `briefing` for the first card. The player starts
// out holding the first of the `supplies`, and `shortage` is what they're told if they lose with
// none of that left.
pub data Terms {
  title: Text,
  summary: Text,
  briefing: Text,
  ink: Ink,
  only_skylights: Bool = false,
  starts_in_lobby: Bool = false,
  supplies: List<(Tool, Allowance)>,
  shortage: Text?,
  goal: Goal,
  seconds: Int,
}

// What's in the tower at the start.
pub type Ink = flooded_lobby | caked_top_floors | brim_full | spotless

const bubble_bath_terms = Terms {
  title: "Bubble Bath",
  summary: "Soap a flood up to the skylights",
  briefing: "Somebody has left the night running in the lobby, and somebody else has painted the windows shut. The skylights still open. Here’s soap. Froth it up and out, and get my tower spotless.",
  ink: :flooded_lobby,
  only_skylights: true,
  supplies: [(:soap, :only(90 * ticks_per_second))],
  shortage: "Out of soap. This may be hopeless.",
  goal: :spotless,
  seconds: 180,
}

const last_tuesday_terms = Terms {
  title: "Last Tuesday",
  summary: "Burn off three floors of stains",
  briefing: "The top three floors haven’t been touched since last Tuesday, and it has set. Only the skylights open. Take these lamps, burn it off before the crew come up to help, and get my tower spotless.",
  ink: :caked_top_floors,
  only_skylights: true,
  starts_in_lobby: true,
  supplies: [(:lamp, :only(30))],
  shortage: "Out of lamps. This may be hopeless.",
  goal: :spotless,
  seconds: 120,
}

// The crew are slow to get going from the lobby, which is what puts the deadline well out of their
// reach. They can finish by themselves in overtime, so it's never hopeless.
const rush_job_terms = Terms {
  title: "Rush Job",
  summary: "Empty a full tower",
  briefing: "The tower is full, the owners are on their way, and the crew are all in the lobby having tea. Open the windows. You have water and the glove. I want it spotless, and I want it now.",
  ink: :brim_full,
  starts_in_lobby: true,
  supplies: [(:water, :only(30 * ticks_per_second)), (:glove, :unlimited)],
  shortage: none,
  goal: :spotless,
  seconds: 150,
}

const lights_out_terms = Terms {
  title: "Lights Out",
  summary: "Keep three rooms dark",
  briefing: "Spotless, and now three tenants want to sleep. You have Night, wax and bananas. Keep the three rooms with a moon unlit, and the other 24 lit, for ten seconds running. The crew haven’t been told.",
  ink: :spotless,
  supplies: [
    (:night, :only(3 * ticks_per_second)),
    (:wax, :only(5 * ticks_per_second)),
    (:peel, :only(6)),
  ],
  shortage: "Out of Night. This may be hopeless.",
  goal: :marked_rooms_unlit,
  seconds: 60,
}

pub fn Shift.issued(self, tool: Tool) -> Allowance {
  for (supply, allowance) in @terms.supplies {
    if supply == tool { return allowance }
  }

  :only(0)
}

pub fn Shift.first_tool(self) -> Tool { @terms.supplies[0].0 }
pub fn Shift.deadline(self) -> Int { @terms.seconds * ticks_per_second }
pub fn Shift.ticks_to_hold(self) -> Int { @terms.goal.seconds_to_hold * ticks_per_second }

// The last shift leads back to the first.
pub fn Shift.next(self) -> Shift { Shift.all[(Int(self) + 1) % Shift.all.size] }

// The supply that a shift may be hopeless without. It's written out, so that it checks the terms.
pub spec fn Shift.vital_supply(self) -> Tool? {
  match self {
    :bubble_bath => :soap
    :last_tuesday => :lamp
    :rush_job => none
    :lights_out => :night
  }
}

// The claims say which shift has which goal, so that they check the terms too.
pub fn Shift.is_met_by(self, dark: Darkness) -> Bool {
  claim if self != :lights_out { result == dark.drops.is_empty() }
  claim if self == :lights_out {
    result == (every room in 0..tower.room_count {
      @terms.goal.marks(room) == (any drop in dark.drops { light.is_in(drop, room) })
    })
  }

  @terms.goal.is_met_by(dark)
}

const seed = 0
const flood_depth = 48.0
const share_that_is_caked = 0.4

pub fn Shift.first_world(self) -> World {
  var world = World(seed, ink: @terms.ink.drops())
  world.windows = Windows(only_skylights: @terms.only_skylights)
  world.cupboard = Cupboard.stocked(tool => @issued(tool))
  if @terms.starts_in_lobby { crew.gather_in_lobby(edit world.people) }
  world
}

fn Ink.drops(self) -> List<Drop> {
  var dice = Dice(seed)
  full = darkness.drop_for_each_tile(edit dice)
  match self {
    :flooded_lobby => full.filter(drop => drop.y > tower.floor_y(0) - flood_depth)
    :caked_top_floors => full.filter_map(drop => as_stain(drop, edit dice))
    :brim_full => full
    :spotless => []
  }
}

fn as_stain(drop: Drop, edit dice: Dice) -> Drop? {
  is_in_reach = tower.floor_at(drop.y) > tower.top_floor - 3 and not tower.is_in_shaft(drop.x)
  if not is_in_reach or not dice.chance(share_that_is_caked) { return none }
  var stain = drop
  stain.become(:dried)
  stain
}
