// The snow as a sled or a boot feels it, blended smoothly from one cell to the next.
import shading { Vec2, fract, mix, vec2 }
import ./hill
import ./snow { Cell, Snow, full_finish }

// How tall one unit of packed snow is. Loose snow has air in it, and stands taller.
const unit_height: F32 = 0.03

pub fn depth(cell: Cell) -> F32 { (F32(cell.packed) + F32(cell.loose) * 1.5) * unit_height }

// How much loose snow there is to wade through, from 0 to 1.
pub fn powder(cell: Cell) -> F32 { F32(min(cell.loose, 10)) / 10 }

// How slick the cell is, from 0 to 1. Polish that's under loose snow is still there, but it does
// nothing until the snow is cleared.
pub fn slickness(cell: Cell) -> F32 { F32(cell.polish) / F32(full_finish) * (1 - powder(cell)) }

// How trodden the cell is, from 0 to 1.
pub fn roughness(cell: Cell) -> F32 {
  F32(cell.tread) / F32(full_finish) * (1 - powder(cell) * 0.7)
}

// Blends one measure of the four cells around a place.
pub fn sample(ground: Snow, at: Vec2, measure: fn(Cell) -> F32) -> F32 {
  corner = vec2(at.x.clamp(0.5, hill.width - 1.5) - 0.5, at.y.clamp(0.5, hill.height - 1.5) - 0.5)
  (above, across) = (hill.cell_at(corner), fract(corner.x))
  below = above + snow.columns
  mix(
    mix(measure(ground.cells[above]), measure(ground.cells[above + 1]), across),
    mix(measure(ground.cells[below]), measure(ground.cells[below + 1]), across),
    fract(corner.y),
  )
}

pub fn depth_at(ground: Snow, at: Vec2) -> F32 { sample(ground, at, cell => depth(cell)) }

test "a sample is a cell's own at its center, and halfway between two at their edge" {
  var ground = Snow.new(0, 0)
  for _ in 0..8 { ground.fall(hill.cell_at(vec2(5, 7))) }

  expect sample(ground, vec2(5.5, 7.5), cell => F32(cell.loose)) == 8
  expect sample(ground, vec2(6, 7.5), cell => F32(cell.loose)) == 4
  expect sample(ground, vec2(5.5, 7), cell => F32(cell.loose)) == 4
}

test "any place can be sampled" (x: F32, y: F32) { _ = depth_at(Snow.new(1, 1), vec2(x, y)) }
