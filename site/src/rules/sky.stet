// The darkness that has left the tower. Each drop flies for a while as a wisp, and then settles as
// one brushstroke of the night.
import ./tower { Facing }

pub const flight_ticks = 170

// `x` and `y` are where it left the tower, and `number` is how many drops the sky had then.
pub data Wisp { x: F64, y: F64, facing: Facing, number: Int, age: Int = 0 }

// The wisps are in the order that they left, which is the order that they'll settle in.
pub type Sky { pub readonly settled: Int, pub readonly wisps: List<Wisp> }
  claim @settled >= 0

pub fn Sky.new(settled: Size) -> Sky { Sky { settled, wisps: [] } }

pub fn Sky.darkness(self) -> Int { @settled + @wisps.size }

pub fn Sky.receive(edit self, wisp: Wisp) {
  claim @darkness() == old @darkness() + 1

  @wisps.push(wisp)
}

pub fn Sky.advance(edit self) {
  claim @darkness() == old @darkness()

  for edit wisp in @wisps { wisp.age += 1 }
  arrived = @wisps.count(wisp => wisp.age >= flight_ticks)
  @wisps.remove_range(0, arrived)
  @settled += arrived
}

// Returns false if no night has settled yet.
pub fn Sky.give_back(edit self) -> Bool {
  claim result == (old @settled > 0)
  claim @darkness() == old @darkness() - (if result { 1 } else { 0 })

  if @settled == 0 { return false }
  @settled -= 1
  true
}
