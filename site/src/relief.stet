// The broad shape of the snow that isn't heaped, and how a drift sinks when part of it is raked.
import shading { Vec2, fract, mix, vec2 }
import ./snow { Snow }

// It's worked out on squares that are this many cells wide, which is too coarse for a rut.
pub const square_size = 4
pub const columns = snow.columns / square_size
pub const rows = snow.rows / square_size
const square_count = columns * rows

// This runs on the CPU for each frame, and a browser adds floats far faster than it does Ints.
pub fn mean_unheaped(ground: Snow, square: Size) -> F32 {
  first = (square / columns * snow.columns + square % columns) * square_size
  var units = 0.0
  for row in 0..square_size {
    for column in 0..square_size {
      cell = ground.cells[first + row * snow.columns + column]
      units += F64(cell.loose) + F64(cell.packed) - F64(cell.heaped)
    }
  }

  F32(units) / F32(square_size * square_size)
}

// How deep untouched snow is. Only what falls on the whole hill reaches the top row of cells.
pub fn level_of(ground: Snow) -> F32 {
  F32(ground.cells[..snow.columns].sum(cell => cell.units())) / F32(snow.columns)
}

// Each square's height above the level. `smooth` is blurred, so it shows none of a groove's banks.
// Snow that's within `leeway` of the level counts as level.
pub type Relief { sharp: List<F32>, smooth: List<F32>, leeway: F32 }

pub fn Relief.of(ground: Snow, day_number: Int) -> Relief {
  level = level_of(ground)
  sharp = List.filled_by(square_count, square => mean_unheaped(ground, square) - level)

  // Sleds shift more snow as the days go by, and this keeps ahead of them.
  leeway = 1 + F32(day_number).sqrt() / 2
  Relief { smooth: blurred(blurred(sharp, 1, 0), 0, 1), sharp, leeway }
}

fn blurred(heights: [F32], across: Int, down: Int) -> List<F32> {
  List.filled_by(square_count, square => {
    (heights[beside(square, -across, -down)] + heights[beside(square, across, down)]) / 4
      + heights[square] / 2
  })
}

// The square that's so far from another, or as near to that as the hill goes.
fn beside(square: Size, across: Int, down: Int) -> Size {
  (square / columns + down).clamp(0, rows - 1) * columns
    + (square % columns + across).clamp(0, columns - 1)
}

fn center_of(square: Size) -> Vec2 {
  (vec2(F32(square % columns), F32(square / columns)) + 0.5) * F32(square_size)
}

// The squares that are inside a ring, apart from a corner or two.
fn squares_within(center: Vec2, radius: F32) -> List<Size> {
  var found = List<Size>()
  for square in 0..square_count {
    if (center_of(square) - center).length() <= radius - 2 { found.push(square) }
  }

  found
}

// The share of a drift or a hollow that goes when so many units are worked off it. It all goes as
// soon as the rest would pass for level.
fn Relief.share_worked(self, height: F32, units: F32) -> F32 {
  if height - units > @leeway { units / height } else { 1 }
}

// The share of a hollow that fills when its bottom is raised by so many units, or none if there's
// no hollow in the ring. Blurring spreads a hollow or a drift onto the snow beside it, so here and
// below, a square has to be off the level both ways.
pub fn Relief.filling(self, center: Vec2, radius: F32, units: F32) -> F32? {
  depth =
    try squares_within(center, radius).map(square => -max(@sharp[square], @smooth[square])).max()
  if depth > @leeway { @share_worked(depth, units) } else { none }
}

// The share of its height that each square loses. None does beyond `reach` from the ring's center.
pub type Slump { shares: List<F32>, pub readonly reach: F32 }

data Drop { square: Size, units: F32 }

// Lowers the highest snow in a ring by so many units, and the rest there in proportion. Beyond the
// ring, a drift follows by the same amount uphill and by the same share downhill. So no bank gets
// steeper, and none turns to face the other way. This is none if there's no drift in the ring.
pub fn Relief.slump(self, center: Vec2, radius: F32, units: F32) -> Slump? {
  raked =
    squares_within(center, radius).filter(square => min(@sharp[square], @smooth[square]) > @leeway)
  share = @share_worked(try raked.map(square => @smooth[square]).max(), units)
  var shares = List.filled(square_count, F32(0)), waiting = Heap<Drop>(), farthest: F32 = 0
  for square in raked {
    waiting.push(Drop { square, units: @smooth[square] * share }, is_deeper)
  }

  // A drop never grows as it spreads, so the first that reaches a square is its deepest.
  while waiting.pop(is_deeper) is some(drop) {
    if shares[drop.square] > 0 or not drop.units > 0 { continue }
    height = @smooth[drop.square]
    shares[drop.square] = drop.units / height
    farthest = max(farthest, (center_of(drop.square) - center).length())
    for (across, down) in [(-1, 0), (1, 0), (0, -1), (0, 1)] {
      next = beside(drop.square, across, down)
      if shares[next] > 0 or @smooth[next] <= @leeway / 3 { continue }
      waiting.push(
        Drop { square: next, units: drop.units * min(@smooth[next] / height, 1) },
        is_deeper,
      )
    }
  }

  Slump { shares, reach: farthest + F32(square_size) * 1.5 }
}

fn is_deeper(a: Drop, b: Drop) -> Bool { a.units > b.units }

// Blends the shares of the four squares around a place.
pub fn Slump.share_at(self, at: Vec2) -> F32 {
  corner = (at / F32(square_size) - 0.5).max(Vec2.zero())
  first = corner.y.to_int_clamped(0, rows - 1) * columns + corner.x.to_int_clamped(0, columns - 1)
  mix(
    mix(@shares[first], @shares[beside(first, 1, 0)], fract(corner.x)),
    mix(@shares[beside(first, 0, 1)], @shares[beside(first, 1, 1)], fract(corner.x)),
    fract(corner.y),
  )
}
