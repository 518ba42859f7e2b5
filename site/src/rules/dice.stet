// Random numbers for the simulation, by xorshift. Stet's own generator works on 64 bits, which is
// slow in a page, and this is rolled thousands of times a frame.
pub type Dice { state: u32 }

pub fn Dice.new(seed: Int) -> Dice {
  // Mixing the seed makes nearby seeds unlike. A state of 0 would never change.
  spread = (u32.wrap(seed) +% 1) *% 0x9e3779b1
  Dice { state: ((spread ^ (spread >> 15)) *% 0x85ebca6b) | 1 }
}

// A number that's at least 0 and less than 1.
pub fn Dice.roll(edit self) -> F64 {
  @state ^= @state <<% 13
  @state ^= @state >> 17
  @state ^= @state <<% 5
  F64(@state) / 4294967296.0
}

pub fn Dice.between(edit self, low: F64, high: F64) -> F64 { low + (high - low) * @roll() }
pub fn Dice.wobble(edit self, most: F64) -> F64 { @between(-most, most) }
pub fn Dice.chance(edit self, probability: F64) -> Bool { @roll() < probability }

test "a chance of one in four comes up about that often" (seed: Int) {
  var dice = Dice(seed), hits = 0
  for _ in 0..4000 {
    if dice.chance(0.25) { hits += 1 }
  }

  expect 800 < hits < 1200
}
