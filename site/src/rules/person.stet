// A member of the crew, and how they move and fall over. Nobody has any health to lose: each mishap
// just leads on to the next, and the last leads back to work.
import ./drop { Drop }
import ./tower { Floor }

pub type Role = cleaner | supervisor

const ticks_per_flight = 80

// `lasts` is in ticks. Without it, an activity goes on until something ends it, such as the floor.
// Someone who `can_trip` is standing on a floor, and isn't in trouble already.
pub table Activity | lasts: Int?      | can_trip: Bool {
  walking          | none             | true
  heaving          | 44               | true
  scrubbing        | 80               | true
  admiring         | 130              | true
  cheering         | 48               | true
  on_stairs        | ticks_per_flight | false
  leaping          | none             | false
  dangling         | none             | false
  stuck            | 220              | false
  skidding         | 40               | false
  tumbling         | none             | false
  sprawled         | 70               | false
  rising           | 30               | false
}

// How near someone's feet come to a wall, and to the ceiling.
const elbow_room = 14.0
const headroom = 32.0

const body_length = 40.0

const gravity = 0.16
const top_speed = 7.0

// `x` and `y` are where the feet are, and `facing` is 1 for east or -1 for west. `ticks` is how
// long this activity has gone on. `stride` is the distance walked, which swings the legs. `post` is
// the floor that they mean to be on, and `scrubbing_y` is the height of the last stain they met.
// A cleaner `is_going_back` while they face away from the way out, to get behind the ink.
pub data Person {
  role: Role,
  post: Floor,
  x: F64,
  y: F64,
  facing: F64 = 1.0,
  vx: F64 = 0.0,
  vy: F64 = 0.0,
  activity: Activity = :walking,
  ticks: Int = 0,
  stride: F64 = 0.0,
  scrubbing_y: F64 = 0.0,
  is_going_back: Bool = false,
}

pub fn Person.new(role: Role, floor: Floor, x: F64) -> Person {
  Person { role, post: floor, x, y: tower.floor_y(floor) }
}

pub fn Person.floor(self) -> Floor { tower.floor_at(@y) }

// How far in front of this person something is.
pub fn Person.distance_ahead(self, x: F64) -> F64 { (x - @x) * @facing }

pub fn Person.is_standing_in(self, drop: Drop) -> Bool {
  drop.form == :wet and drop.is_within(8.0, @x, @y)
}

// Moves ink that this person is wearing to a point on them. If something solid is there, the ink
// waits where it is, or goes to their feet if it would be left behind.
pub fn Person.carry(self, edit drop: Drop, x: F64, y: F64) {
  drop.carry_to(x, y)

  // A slab or a step is one tile thick, and has air on at least one side.
  for foot_y in [@y, @y - tower.tile_size, @y + tower.tile_size] {
    if not drop.is_within(body_length, @x, @y) { drop.carry_to(@x, foot_y) }
  }
}

pub fn Person.is_at_wall(self) -> Bool { not has_room(@x + @facing * 2.0, @y) }
pub fn Person.is_at_shaft(self) -> Bool { tower.is_over_shaft(@x + @facing * 3.0, @y) }

fn has_room(x: F64, y: F64) -> Bool {
  inside = tower.interior(tower.floor_at(y))
  ceiling = if tower.is_in_shaft(x) { tower.tile_size } else { inside.top }
  inside.left + elbow_room <= x <= inside.right - elbow_room and y >= ceiling + headroom
}

pub fn Person.begin(edit self, activity: Activity) {
  @activity = activity
  @ticks = 0
}

pub fn Person.launch(edit self, activity: Activity, vx: F64, vy: F64) {
  @begin(activity)
  @vx = vx.clamp(-top_speed, top_speed)
  @vy = vy.clamp(-top_speed, top_speed)
}

pub fn Person.turn_round(edit self) { @facing = -@facing }

pub fn Person.walk(edit self, speed: F64) {
  @x += @facing * speed
  @stride += speed
}

pub fn Person.take_stairs(edit self, is_going_up: Bool) {
  @facing = if is_going_up { 1.0 } else { -1.0 }
  (run, rise) = (tower.stairs_right - tower.stairs_left, tower.floor_height)
  @launch(
    :on_stairs,
    @facing * run / F64(ticks_per_flight),
    -@facing * rise / F64(ticks_per_flight),
  )
}

pub fn Person.skid(edit self, speed: F64) { @launch(:skidding, @facing * speed, 0.0) }

// Hangs by the collar, as near to this point as the tower's walls allow.
pub fn Person.dangle_from(edit self, x: F64, y: F64) { @put_indoors(x, y + headroom) }

// Someone who's let go partway through a slab comes out on top of it, unless their collar is
// already in the room below.
pub fn Person.toss(edit self, vx: F64, vy: F64) {
  collar_y = @y - headroom
  inside = tower.interior(tower.floor_at(collar_y - tower.tile_size))
  @put_indoors(@x, @y.clamp(inside.top + headroom, inside.bottom))
  @launch(:tumbling, vx, vy)
}

fn Person.put_indoors(edit self, x: F64, y: F64) {
  @y = y.clamp(tower.tile_size + headroom, tower.floor_y(0))
  inside = tower.interior(@floor())
  @x = x.clamp(inside.left + elbow_room, inside.right - elbow_room)
}

// What a tick has to do for someone who's down: bring this stage nearer to its end, or start the
// next. The limits are written out, so that they don't grow if `lasts` does.
pub spec fn Person.is_recovering_from(self, earlier: Person) -> Bool {
  goes_on = @activity == earlier.activity and @ticks == earlier.ticks + 1
  has_begun = @ticks == 0
  match earlier.activity {
    :stuck => (goes_on and @ticks < 240) or (has_begun and @activity == :tumbling)
    :skidding => (goes_on and @ticks < 60) or (has_begun and @activity == :tumbling)
    :tumbling => goes_on or (has_begun and @activity == :sprawled)
    :sprawled => (goes_on and @ticks < 80) or (has_begun and @activity == :rising)
    // Someone who has got up can slip or stick again at once.
    :rising => (goes_on and @ticks < 40)
      or (has_begun and @activity is not :tumbling | :sprawled | :rising | :dangling)
    else => true
  }
}

// Does the part of a tick that the person has no say in.
pub fn Person.carry_on(edit self) {
  claim @is_recovering_from(old self)
  claim if old @activity == :rising { @activity is :rising | :walking }

  @ticks += 1
  if @activity is :leaping | :tumbling { @fly() }
  if @activity == :on_stairs {
    @walk(@vx.abs())
    @y += @vy
  }

  if @activity == :skidding { @slide() }
  if @activity.lasts is some(limit) and @ticks >= limit { @finish() }
}

fn Person.finish(edit self) {
  match @activity {
    :skidding => @launch(:tumbling, @vx * 0.6, -2.8)
    :stuck => @launch(:tumbling, @facing * 1.4, -2.6)
    :sprawled => @begin(:rising)
    :heaving => {
      @turn_round()
      @begin(:walking)
    }
    else => @begin(:walking)
  }
}

fn Person.slide(edit self) {
  if not has_room(@x + @vx, @y) { return @launch(:tumbling, -@vx * 0.5, -2.6) }
  @x += @vx
  if tower.is_over_shaft(@x, @y) { @launch(:tumbling, @vx * 0.4, -1.0) }
}

fn Person.fly(edit self) {
  if has_room(@x + @vx, @y) { @x += @vx } else { @vx *= -0.6 }
  @vy = min(@vy + gravity, top_speed)
  floor = @floor()
  if @y + @vy >= tower.floor_y(floor) and not tower.is_over_shaft(@x, @y) {
    @y = tower.floor_y(floor)
    @land()
  } else if has_room(@x, @y + @vy) {
    @y += @vy
    if @floor() != floor { @activity = :tumbling }
  } else {
    @vy *= -0.4
  }
}

fn Person.land(edit self) {
  if @activity == :leaping { return @begin(:walking) }
  if @vy < 4.0 { return @begin(:sprawled) }
  @vy *= -0.45
  @vx *= 0.7
}
