// The whole sandbox, and what happens in it at each tick.
import ./chatter { Remark }
import ./crew
import ./cupboard { Cupboard }
import ./darkness { Darkness }
import ./dice { Dice }
import ./draft
import ./drop { Drop }
import ./drying
import ./fire
import ./flow
import ./hand { Hand, Tool }
import ./lift { Lift }
import ./person { Person }
import ./props { Prop }
import ./supplies { Splash }
import ./tower
import ./tracks
import ./wax
import ./windows { Windows }

pub data World {
  darkness: Darkness,
  dice: Dice,
  people: List<Person> = [],
  windows: Windows = Windows(),
  cupboard: Cupboard = Cupboard(),
  splashes: List<Splash> = [],
  props: List<Prop> = [],
  remarks: List<Remark> = [],
  hand: Hand? = none,
  lift: Lift = Lift(4),
}

// The tower is brim full, unless it's given its ink.
pub fn World.new(seed: Int, take ink: List<Drop>? = none) -> World {
  var dice = Dice(seed)
  dark = if take ink is some(drops) { Darkness(drops) } else { Darkness.brim_full(edit dice) }
  World { darkness: dark, people: crew.hire(edit dice), dice }
}

// Nobody has been lost, added or given another job.
spec fn World.has_crew_of(self, earlier: World) -> Bool {
  @people.size == earlier.people.size
    and (every number, person in earlier.people { @people[number].role == person.role })
}

spec fn World.is_holding(self, number: Int) -> Bool { @hand?.holding == some(number) }

// A press on a window opens or shuts it, whatever the tool.
pub fn World.press(edit self, tool: Tool, x: F64, y: F64) {
  claim @has_crew_of(old self)

  // It does nothing to anyone but those that the glove lets go of or picks up.
  claim every number, earlier in old @people {
    identical(@people[number], earlier) or (old self).is_holding(number) or @is_holding(number)
  }

  // A press takes no ink out and moves none. With Night, it may bring one drop back.
  claim @darkness.drops.size >= old @darkness.drops.size
  claim @darkness.drops.size <= old @darkness.drops.size + (if tool == :night { 1 } else { 0 })
  claim every index, was in old @darkness.drops { @darkness.drops[index].is_where(was) }

  // It swings the window that it's on, unless that's painted shut, and no other.
  claim @windows.only_skylights == old @windows.only_skylights
  claim every window in 0..tower.window_count {
    (@windows.is_open[window] != old @windows.is_open[window])
      == (windows.pressed_at(x, y) == some(window) and not @windows.is_painted_shut(window))
  }

  // It pours one splash, brings back one drop or drops one thing at most, and pays for that.
  claim @cupboard.is_within(old @cupboard)
  claim @splashes.size <= old @splashes.size + 1 and @props.size <= old @props.size + 1
  claim @cupboard.has_paid_for(tool, old @cupboard)
    or (identical(@splashes, old @splashes)
      and identical(@props, old @props)
      and @darkness.drops.size == old @darkness.drops.size)

  // Windows are free, and a supply that has run out does nothing.
  claim if windows.pressed_at(x, y) is not none or not old @cupboard.has(tool) {
    identical(self, World { ..old self, hand: none, people: @people, windows: @windows })
  }

  @release()
  if windows.pressed_at(x, y) is some(window) { return @windows.toggle(window) }
  if not @cupboard.has(tool) { return }
  var pressed = Hand { tool, x, y }
  if tool == :glove { pressed.grab(edit @people) }
  @hand = pressed
  if tool.drops is some(kind) and @cupboard.spend(tool, 1) { props.add(edit @props, kind, x, y) }

  // A tap can be over before the next tick.
  @use_tool(cupboard.cost_of_a_tap)
}

pub fn World.move_hand(edit self, x: F64, y: F64) {
  claim identical(self, World { ..old self, hand: @hand })

  if edit @hand is some(held) { held.move_to(x, y) }
}

pub fn World.release(edit self) {
  claim identical(self, World { ..old self, hand: none, people: @people })
  claim @has_crew_of(old self)
  claim every number, earlier in old @people {
    identical(@people[number], earlier) or (old self).is_holding(number)
  }

  if @hand.take() is some(held) { held.let_go(edit @people) }
}

// `cost` is what a pour takes from the cupboard.
fn World.use_tool(edit self, cost: Size) {
  proved require cost > 0
  claim every number, earlier in old @people { is_not_set_back(@people[number], earlier) }

  // It pours one splash or one drop at most, and pays for it.
  claim @splashes.size + @darkness.drops.size <= old @splashes.size + old @darkness.drops.size + 1
  claim (identical(@splashes, old @splashes) and @darkness.drops.size == old @darkness.drops.size)
    or (old @hand is some(was) and @cupboard.has_paid_for(was.tool, old @cupboard))

  edit held = @hand else return
  if held.tool.is_poured() and not @cupboard.spend(held.tool, cost) { return }
  if held.tool.pours is some(supply) { @splashes.push(Splash(supply, held.x, held.y, edit @dice)) }
  if held.tool == :night { @darkness.pour_back(held.x, held.y, edit @dice) }
  if held.tool == :glove {
    @darkness.stir((edit drops) => held.use_glove(edit @people, edit drops))
  }
}

spec fn is_near_a_way_out(drop: Drop, windows: Windows) -> Bool {
  any moved: Drop {
    moved.is_a_step_from(drop) and windows.is_open_at(moved.x, moved.y)
  }
}

proof fn far_drops_cannot_leave(before: [Drop], after: [Drop], windows: Windows) {
  require before.size <= after.size
  require every index, earlier in before { after[index].could_follow(earlier) }
  claim after.count(drop => not darkness.may_leave(drop, windows))
    >= before.count(drop => not is_near_a_way_out(drop, windows))

  if before.size > 0 { far_drops_cannot_leave(before[1..], after[1..], windows) }
}

pub fn World.advance(edit self) {
  // Darkness comes back only if the player pours it.
  claim if @darkness.drops.size > old @darkness.drops.size { old @hand?.tool == some(Tool.night) }
  claim @darkness.drops.size <= old @darkness.drops.size + 1
  claim identical(@windows, old @windows)

  // It loses no more drops than were a step from an open window, so none if they're all shut.
  claim @darkness.drops.size
    >= (old @darkness.drops).count(drop => not is_near_a_way_out(drop, old @windows))

  // Everyone who's down is a tick further on, whatever lift, wax or peels are about.
  claim @has_crew_of(old self)
  claim every number, earlier in old @people { @people[number].is_recovering_from(earlier) }

  // It adds one splash or one drop at most, which is paid for, and no lamp or peel.
  claim @cupboard.is_within(old @cupboard)
  claim @splashes.size <= old @splashes.size + 1 and @props.size <= old @props.size
  claim if @splashes.size > old @splashes.size or @darkness.drops.size > old @darkness.drops.size {
    old @hand is some(held) and @cupboard.has_paid_for(held.tool, old @cupboard)
  }

  spec before = @darkness.drops
  @use_tool(1)
  @lift.advance(edit @dice)
  meet_hazards(edit @people, @lift, @splashes, edit @props)
  @stir()
  proof far_drops_cannot_leave(before, @darkness.drops, @windows)
  @darkness.spill(@windows)
  chatter.advance(edit @remarks, @people, edit @dice)
}

// Nothing starts a mishap again for someone who's already having one.
spec fn is_not_set_back(person: Person, earlier: Person) -> Bool {
  earlier.activity.can_trip
    or (person.activity == earlier.activity and person.ticks == earlier.ticks)
}

fn meet_hazards(edit people: [Person], lift: Lift, splashes: [Splash], edit props: [Prop]) {
  claim every number, earlier in old people { is_not_set_back(people[number], earlier) }

  for edit person in people {
    lift.bounce(edit person)
    for splash in splashes { splash.trip(edit person) }
    for edit prop in props { prop.trip(edit person) }
  }
}

// The crew's work and all else that happens to the ink in a tick, before any of it spills.
fn World.stir(edit self) {
  claim @darkness.drops.size == old @darkness.drops.size
  claim every index, earlier in old @darkness.drops { @darkness.drops[index].could_follow(earlier) }
  claim every number, earlier in old @people { @people[number].is_recovering_from(earlier) }

  // With no lamp about, no drop can catch fire twice.
  claim if (old @props).all(prop => prop.kind != :lamp) {
    every index, earlier in old @darkness.drops { @darkness.drops[index].is_not_relit(earlier) }
  }

  @darkness.stir((edit drops) => {
    supplies.advance(edit @splashes, edit drops)
    props.advance(edit @props, edit drops, edit @dice)
    fire.smolder(edit drops)
    crew.advance(edit @people, edit drops, @windows, edit @dice)
    flow.jostle(edit drops)
    for edit drop in drops {
      advance_drop(edit drop, @windows, @lift, @people, edit @dice)
    }
  })
}

fn advance_drop(edit drop: Drop, windows: Windows, lift: Lift, people: [Person], edit dice: Dice) {
  claim drop.could_follow(old drop)
  claim drop.is_not_relit(old drop)

  drop.age += 1
  match drop.form {
    :wet => {
      lift.deflect(edit drop)
      flow.run(edit drop, windows)
      drying.advance(edit drop, edit dice)
    }
    :tacky => {
      flow.run(edit drop, windows)
      wax.thicken(edit drop)
    }
    :glued => wax.wear_off(edit drop)
    :on_clothes => wax.cling(edit drop, people[drop.wearer])
    :foam => draft.float_foam(edit drop, windows, edit dice)
    :soot => draft.float_soot(edit drop, windows, edit dice)
    :on_shoes => tracks.follow(edit drop, people[drop.wearer])
    :dried | :smoldering => drop.stop()
  }
}
