// Drifts, which show as broad, soft swells. They're shaded from the slope of all the snow that
// isn't heaped, so any rise that a sled feels is drawn either here or as a mound.
import gpu
import graphics as g
import shading { Rgb, Vec2, exp, rgb, rgba, smoothstep, vec2, white }
import ../hill
import ../snow { Snow }
import ./light { Light }
import ./snow_map { uv_of }

// Swells are worked out on squares that are this many cells wide, which is too coarse for a rut.
const square_size = 4
const columns = snow.columns / square_size
const rows = snow.rows / square_size

// In units of snow for each cell, sleds and boots leave slopes well under this. Each flurry adds
// about 1 to its drift's banks.
const least_slope: F32 = 0.35

// `banks` has the way that the snow rises, with a length that nears 1 as it gets steeper.
pub type Drifts { banks: g.Texture }

pub fn Drifts.new() -> Drifts { Drifts { banks: g.create_writable_texture(columns, rows) } }

pub fn Drifts.update(self, ground: Snow) {
  banks = gpu.Buffer.of(banks_of(ground))
  @banks.fill((x, y) => {
    bank = banks.items()[y * columns + x]
    rgba(bank.x, bank.y, 0, 0)
  })
}

fn banks_of(ground: Snow) -> List<Vec2> {
  var units = List.filled(columns * rows, 0)
  for id, cell in ground.cells {
    square = id / snow.columns / square_size * columns + id % snow.columns / square_size
    units[square] += cell.units() - cell.heaped
  }

  slopes = List.filled_by(units.size, square => {
    across = units[beside(square, 1, 0)] - units[beside(square, -1, 0)]
    down = units[beside(square, 0, 1)] - units[beside(square, 0, -1)]
    vec2(F32(across), F32(down)) / F32(square_size * square_size * square_size * 2)
  })

  banks = blurred(slopes).map(slope => {
    excess = max(slope.length() - least_slope, 0)
    slope.normalize_or_zero() * (excess / (excess + 0.5))
  })

  // Blurring again leaves even the deepest drift with no edge and a round crest.
  blurred(blurred(banks))
}

// The square that's so far across and down from another, or the last one before the hill's edge.
fn beside(square: Size, across: Int, down: Int) -> Size {
  (square / columns + down).clamp(0, rows - 1) * columns
    + (square % columns + across).clamp(0, columns - 1)
}

fn blurred(squares: [Vec2]) -> List<Vec2> {
  across = List.filled_by(squares.size, square => {
    (squares[beside(square, -1, 0)] + squares[square] * 2 + squares[beside(square, 1, 0)]) / 4
  })

  List.filled_by(squares.size, square => {
    (across[beside(square, 0, -1)] + across[square] * 2 + across[beside(square, 0, 1)]) / 4
  })
}

// What a drift multiplies the ground's color by, whether that's fresh snow, ice or steps. One at
// the side of the hill fades away beyond the last cells.
pub fn Drifts.tint_at(self, at: Vec2, light: Light) -> Rgb {
  within = smoothstep(-12, 0, min(at.x, hill.width - at.x))
  tint(@banks.sample(uv_of(at)).rg() * within, light)
}

// A bank that's side-on to the light is a little dark, or a ridge that ran toward it wouldn't show.
fn tint(bank: Vec2, light: Light) -> Rgb {
  facing = bank.dot(light.shadow.normalize_or_zero()) - bank.length() * 0.25

  // After dark there's less light to tell the banks apart by, so they differ more.
  if facing < 0 {
    return (rgb(1.08, 0.83, 0.42) * (facing * (1 + light.darkness * 0.5))).map(exp)
  }

  white + rgb(1, 0.9, 0.65) * (facing * (0.8 + light.darkness * 2.8))
}
