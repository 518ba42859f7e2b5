// The unit of darkness. A drop changes its form and its place, but it's never split, merged or
// used up, so the amount of darkness anywhere is just the number of drops there.
import ./tower { Floor }

// Tacky ink has wax in it, and is about to be glued down. Ink that's on shoes or on clothes goes
// wherever its wearer does.
pub table Form | is_liquid: Bool | is_airborne: Bool {
  wet          | true            | false
  tacky        | true            | false
  glued        | false           | false
  dried        | false           | false
  smoldering   | false           | false
  foam         | false           | true
  soot         | false           | true
  on_shoes     | false           | false
  on_clothes   | false           | false
}

// A drop is `spent` once it has caught fire, and then no spark can light it until a lamp has made
// it `warmed`. Otherwise a fire could live for good on its own soot.
pub type Burn = unburned | spent | warmed

pub const ticks_per_second = 60

// How near a drop's middle comes to a surface.
pub const radius = 3.0

// Speeds are in units a tick. This one is less than a wall is thick, so no drop can skip one.
const top_speed = 4.5

// `age` counts the ticks in this form. `thinness` is 0 for neat ink and 1 for the most watery.
// `crowding` is 0 for a drop that's alone, and about 1 for one inside a pool. `wearer` is the
// number of the person who last picked it up. `quirk`, from 0 to 1, makes drops differ a little.
// A drop `is_buried` if there's another just above it.
pub type Drop {
  pub readonly x: F64,
  pub readonly y: F64,
  pub readonly quirk: F64,
  pub readonly form: Form = :wet,
  pub readonly burn: Burn = :unburned,
  pub vx: F64 = 0.0,
  pub vy: F64 = 0.0,
  pub age: Int = 0,
  pub thinness: F64 = 0.0,
  pub crowding: F64 = 0.0,
  pub is_buried: Bool = false,
  pub wearer: Int = 0,
}
  // Ink is never lost inside a wall or outside the tower, where nobody could mop it.
  claim has_space(@x, @y)
  // A stain stays put until it's scrubbed, and nobody can stand in the lift shaft to do that.
  claim if @form == :dried { not tower.is_over_shaft(@x, @y) }
  claim if @form == :smoldering { @burn == :spent }

fn has_space(x: F64, y: F64) -> Bool { tower.tile_at(x, y) is :air | :grille }

// A wet drop, if there's space for one at that point.
pub fn Drop.at(x: F64, y: F64, quirk: F64 = 0.5) -> Drop? {
  if has_space(x, y) { Drop { x, y, quirk } } else { none }
}

// The lift shaft has nothing for ink to dry on, so what would be a stain there drips instead.
pub fn Drop.become(edit self, form: Form) {
  @form = if form == :dried and tower.is_over_shaft(@x, @y) { :wet } else { form }
  @age = 0
  if form == :smoldering { @burn = :spent }
}

pub fn Drop.warm(edit self) {
  if @burn == :spent and @form != :smoldering { @burn = :warmed }
}

// How long it has had this form.
pub fn Drop.seconds(self) -> F64 { F64(@age) / F64(ticks_per_second) }

pub fn Drop.stop(edit self) {
  @vx = 0.0
  @vy = 0.0
}

pub fn Drop.push(edit self, x: F64, y: F64) {
  @vx += x
  @vy += y
}

pub fn Drop.is_within(self, reach: F64, x: F64, y: F64) -> Bool {
  (@x - x) * (@x - x) + (@y - y) * (@y - y) < reach * reach
}

pub fn Drop.is_on(self, floor: Floor) -> Bool { tower.floor_at(@y) == floor }

// For what doesn't act through a slab, however near the drop is.
pub fn Drop.is_near_on(self, floor: Floor, reach: F64, x: F64, y: F64) -> Bool {
  @is_within(reach, x, y) and @is_on(floor)
}

pub spec fn Drop.is_where(self, other: Drop) -> Bool {
  identical(@x, other.x) and identical(@y, other.y)
}

// A step is less than a wall is thick.
pub spec fn Drop.is_a_step_from(self, other: Drop) -> Bool {
  (@x - other.x).abs() <= 5.0 and (@y - other.y).abs() <= 5.0
}

// Only ink that someone is wearing can go further than a step in a tick.
pub spec fn Drop.could_follow(self, earlier: Drop) -> Bool {
  @form is :on_shoes | :on_clothes or @is_a_step_from(earlier)
}

// Ink that's spent stays spent, and doesn't start to smolder.
pub spec fn Drop.is_not_relit(self, earlier: Drop) -> Bool {
  earlier.burn != :spent
    or (@burn == :spent and (@form != :smoldering or earlier.form == :smoldering))
}

pub fn Drop.tile_below(self) -> tower.Tile { tower.tile_at(@x, @y + radius + 2.0) }

// Puts the drop at that point, unless it's a stain or something solid is there.
pub fn Drop.carry_to(edit self, x: F64, y: F64) {
  if @form != :dried and has_space(x, y) {
    @x = x
    @y = y
  }
}

// Moves by one tick's speed. Each direction is tried by itself, so that a drop slides along what
// it hits.
pub fn Drop.glide(edit self) {
  claim @is_a_step_from(old self)

  @vx = @vx.clamp(-top_speed, top_speed)
  @vy = @vy.clamp(-top_speed, top_speed)
  proof steps_are_short(@x, @vx)
  proof steps_are_short(@y, @vy)
  if @can_reach(@x + leading_edge(@vx), @y) { @carry_to(@x + @vx, @y) } else { @vx = 0.0 }
  if @can_reach(@x, @y + leading_edge(@vy)) { @carry_to(@x, @y + @vy) } else { @vy = 0.0 }
}

// Rounding can't lengthen a step by much, at any place in the tower.
proof fn steps_are_short(place: F64, speed: F64) {
  require 0.0 <= place <= 1000.0
  claim (place - place).abs() <= 5.0
  claim if -top_speed <= speed <= top_speed { (place + speed - place).abs() <= 5.0 }
}

fn leading_edge(speed: F64) -> F64 {
  if speed < 0.0 { speed - radius } else { speed + radius }
}

// A grille lets foam and soot through. Wet ink can only drip out of one that it's already in.
fn Drop.can_reach(self, x: F64, y: F64) -> Bool {
  match tower.tile_at(x, y) {
    :air => true
    :grille => @form.is_airborne or tower.tile_at(@x, @y) == :grille
    :wall | :step | :pane => false
  }
}
