// The ground that the cocoa stand takes up. `stand` is its place, which is the middle of its front.
import shading { Vec2 }

pub const half_width: F32 = 5
pub const depth: F32 = 6

pub fn covers(stand: Vec2, at: Vec2) -> Bool {
  offset = stand - at
  offset.x.abs() <= half_width and 0 <= offset.y <= depth
}

// Whether a short move runs into the stand from outside. It has to be wholly beyond one wall to
// miss, so it can't cut a corner.
pub fn is_hit(stand: Vec2, from: Vec2, to: Vec2) -> Bool {
  claim if covers(stand, to) and not covers(stand, from) { result }

  (first, last) = (stand - from, stand - to)
  misses = (first.x < -half_width and last.x < -half_width)
    or (first.x > half_width and last.x > half_width)
    or (first.y < 0 and last.y < 0)
    or (first.y > depth and last.y > depth)
  not misses and not covers(stand, from)
}
