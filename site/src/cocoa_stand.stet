// The ground that the cocoa stand takes up. `stand` is its place, which is the middle of its front.
import shading { Vec2 }

const half_width: F32 = 5
const depth: F32 = 6

pub fn covers(stand: Vec2, at: Vec2) -> Bool {
  offset = stand - at
  offset.x.abs() <= half_width and 0 <= offset.y <= depth
}
