// The whole sandbox, and what happens in it at each tick.
import ./lift { Lift }
import ./tracks
import ./drop { Drop }
import ./drying
import ./crew
import ./person { Person }
import ./flow
import ./darkness { Darkness }
import ./dice { Dice }
import ./windows { Windows }

pub const ticks_per_second = 60

pub data World {
  darkness: Darkness,
  dice: Dice,
  people: List<Person> = [],
  windows: Windows = Windows(),
  lift: Lift = Lift(4),
}

pub fn World.new(seed: Int) -> World {
  var dice = Dice(seed)
  World { darkness: Darkness.brim_full(edit dice), people: crew.hire(edit dice), dice }
}

pub fn World.advance(edit self) {
  // Darkness gets out only by an open window.
  claim if not old @windows.is_open.has(true) { @darkness.drops.size == old @darkness.drops.size }

  @darkness.stir((edit drops) => {
    crew.advance(edit @people, edit drops, edit @dice)
    for edit person in @people { @lift.bounce(edit person) }
    flow.jostle(edit drops)
    for edit drop in drops {
      advance_drop(edit drop, @windows, @lift, @people, edit @dice)
    }
  })

  @darkness.spill(@windows)
}

fn advance_drop(edit drop: Drop, windows: Windows, lift: Lift, people: [Person], edit dice: Dice) {
  drop.age += 1
  match drop.form {
    :wet => {
      lift.deflect(edit drop)
      flow.run(edit drop, windows)
      drying.advance(edit drop, edit dice)
    }
    :on_shoes => tracks.follow(edit drop, people[drop.wearer])
    else => drop.stop()
  }
}
