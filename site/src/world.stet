// The whole hill, as it moves on from one tick to the next. Nothing here needs a GPU.
import ./day
import ./snow { Snow }

pub type World { pub readonly snow: Snow, pub readonly tick: Size = 0 }

pub fn World.new() -> World { World { snow: Snow.new(12, 60) } }

pub fn World.hour(self) -> F32 { day.hour(@tick) }

pub fn World.step(edit self) { @tick += 1 }
