// Random numbers that a seed repeats. These only take 32-bit arithmetic, which a browser does far
// faster than the 64 bits that std's generator needs.
import bytes { Bytes }
import shading

pub type Dice { state: u32 }
pub Dice is Bytes

pub fn Dice.new(seed: u32) -> Dice { Dice { state: seed *% 0x9e37_79b9 } }

// A number that's at least 0 and less than 1.
pub fn Dice.roll(edit self) -> F32 {
  @state = @state +% 1
  shading.random(@state)
}

pub fn Dice.chance(edit self, probability: F32) -> Bool { @roll() < probability }

pub fn Dice.between(edit self, low: F32, high: F32) -> F32 { low + @roll() * (high - low) }

// A place within `reach` of the origin along each axis.
pub fn Dice.offset(edit self, reach: F32) -> shading.Vec2 {
  shading.vec2(@between(-reach, reach), @between(-reach, reach))
}

pub fn Dice.below(edit self, limit: Int) -> Int {
  require limit > 0

  (@roll() * F32(limit)).to_int_clamped(0, limit - 1)
}
