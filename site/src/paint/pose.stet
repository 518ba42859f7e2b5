// How someone holds themselves during each activity. A pose faces east, with its feet at the
// origin.
import math { pi }
import ../rules/crew
import ../rules/mop
import ../rules/person { Person }
import ./brush { Point, at }

pub const hip = Point { x: 0.0, y: -15.0 }

// The whole figure is turned about its hip by `turn`, and then lowered by `sink`. A mop runs from
// the second hand to `mop_head`.
pub data Pose {
  neck: Point = at(1.0, -29.0),
  feet: [Point; 2] = [at(-4.0, 0.0), at(5.0, 0.0)],
  hands: [Point; 2] = [at(-6.0, -18.0), at(10.0, -23.0)],
  mop_head: Point = at(12.0, -3.0),
  turn: F64 = 0.0,
  sink: F64 = 0.0,
}

const flat_on_back = -pi / 2.0
const lying_sink = 10.0

pub fn of(person: Person) -> Pose {
  ticks = F64(person.ticks)
  progress = ticks / F64(person.activity.lasts else 1)
  match person.activity {
    :walking if person.is_going_back => shouldering(person.stride)
    :walking if person.role == :cleaner => mopping(person.stride)
    :admiring => Pose { neck: at(-2.5 + (ticks * 0.15).sin(), -29.5), mop_head: at(10.0, -42.0) }
    :cheering => cheering(progress + person.x)
    :walking | :on_stairs => Pose { neck: at(-2.0, -29.0), feet: striding(person.stride) }
    :scrubbing => {
      stain = at(mop.reach + 5.0 * (ticks * 0.5).sin(), person.scrubbing_y - person.y)
      wielding(stain, 5.0 + stain.y / 8.0)
    }
    :heaving => heaving(ticks)
    :stuck => straining(ticks)
    :dangling => Pose { ..mopping(ticks), turn: 0.25 * (ticks * 0.09).sin() }
    :leaping => Pose { ..flailing(0.0), feet: [at(-13.0, -8.0), at(14.0, -12.0)] }
    :skidding => Pose { ..flailing(ticks), feet: striding(ticks * 3.5), turn: -0.75 * progress }
    :tumbling => Pose { ..flailing(ticks), turn: -0.75 - ticks * 0.2 }
    :sprawled => sprawled(progress)
    :rising => Pose {
      turn: flat_on_back * (1.0 - progress) * (1.0 - 1.5 * progress),
      sink: lying_sink * (1.0 - progress) * (1.0 - 3.0 * progress),
    }
  }
}

fn striding(stride: F64) -> [Point; 2] {
  (swing, lift) = ((stride * 0.26).sin() * 7.0, (stride * 0.26).cos() * 3.0)
  [at(swing - 1.0, min(-lift, 0.0)), at(-swing - 1.0, min(lift, 0.0))]
}

// Both hands are on a mop whose head is at this point.
fn wielding(mop_head: Point, lean: F64) -> Pose {
  grip = at(lean + 1.0, -22.0)
  along = (mop_head - grip).direction()
  Pose { neck: at(lean, -28.5), hands: [grip, grip + along * 8.0], mop_head }
}

fn mopping(stride: F64) -> Pose {
  shove = (stride * 0.26).sin()
  Pose { ..wielding(at(mop.reach + 2.0 * shove, -3.0), 5.0 + shove), feet: striding(stride) }
}

fn shouldering(stride: F64) -> Pose {
  Pose { neck: at(-2.0, -29.0), feet: striding(stride), mop_head: at(-19.0, -34.0) }
}

fn heaving(ticks: F64) -> Pose {
  swing = ((ticks - F64(crew.heave_tick) + 3.0) / 8.0).clamp(0.0, 1.0)
  mop_head = at(-2.0, -22.0) + brush.toward(0.95 - 2.1 * swing) * 24.0
  Pose { ..wielding(mop_head, 5.0 - 10.0 * swing), feet: [at(-8.0, 0.0), at(6.0, -4.0 * swing)] }
}

fn cheering(jumps: F64) -> Pose {
  height = (jumps * pi).sin().abs()
  Pose {
    feet: [at(-4.0 - 5.0 * height, -3.0 * height), at(4.0 + 5.0 * height, -4.0 * height)],
    hands: [at(-11.0, -30.0 - 9.0 * height), at(11.0, -28.0 - 7.0 * height)],
    mop_head: at(14.0 + 6.0 * height, -50.0),
    sink: -13.0 * height,
  }
}

// The feet stay put, however hard the rest pulls.
fn straining(ticks: F64) -> Pose {
  tug = (ticks * 0.12).sin().abs()
  Pose {
    ..flailing(ticks * 0.6),
    neck: at(2.0 + 7.0 * tug, -28.0),
    feet: [at(-7.0, 0.0), at(-1.0, 0.0)],
  }
}

fn flailing(ticks: F64) -> Pose {
  (shoulder, arm) = (at(0.0, -28.0), brush.toward(ticks * 0.5 - 0.5))
  kick = (ticks * 0.6).sin() * 4.0
  Pose {
    feet: [at(-8.0 + kick, -2.0), at(10.0, -5.0 - kick)],
    hands: [shoulder - arm * 12.0, shoulder + arm * 12.0],
    mop_head: shoulder + arm * 12.0 + brush.toward(ticks * 0.2 - 1.1) * 17.0,
  }
}

// The legs stay in the air for a moment, and then flop.
fn sprawled(progress: F64) -> Pose {
  legs = 1.6 - 1.3 * (2.2 - progress * 4.0).clamp(0.0, 1.0)
  Pose {
    feet: [hip + brush.toward(legs) * 15.0, hip + brush.toward(legs - 0.4) * 15.0],
    hands: [at(-2.0, -42.0), at(10.0, -25.0)],
    mop_head: at(27.0, -27.0),
    turn: flat_on_back,
    sink: lying_sink,
  }
}
