// Drifts, which show as broad, soft swells. They're shaded from the slope of all the snow that
// isn't heaped, so any rise that a sled feels is drawn either here or as a mound.
import gpu
import graphics as g
import shading { Rgb, Vec2, exp, rgb, rgba, smoothstep, vec2, white }
import ../hill
import ../relief { columns, mean_unheaped, rows, square_size }
import ../snow { Snow }
import ./light { Light }
import ./snow_map { uv_of }

// In units of snow for each cell, sleds and boots leave slopes well under this. Each flurry adds
// about 1 to its drift's banks.
const least_slope: F32 = 0.35

// `banks` has the way that the snow rises, with a length that nears 1 as it gets steeper.
pub type Drifts { banks: g.Texture }

pub fn Drifts.new() -> Drifts { Drifts { banks: g.create_writable_texture(columns, rows) } }

pub fn Drifts.update(self, ground: Snow) {
  banks = banks_of(ground)
  @banks.fill((x, y) => rgba(banks.at(x, y).x, banks.at(x, y).y, 0, 0))
}

fn banks_of(ground: Snow) -> g.Grid<Vec2> {
  depths = gpu.Buffer.of(List.filled_by(columns * rows, square => mean_unheaped(ground, square)))
  var slopes = g.Grid.filled(columns, rows, Vec2.zero())
  slopes.update((x, y, edit slope) => {
    across = depth_at(depths, x + 1, y) - depth_at(depths, x - 1, y)
    down = depth_at(depths, x, y + 1) - depth_at(depths, x, y - 1)
    slope = vec2(across, down) / F32(square_size * 2)
  })

  var banks = blurred(slopes)
  banks.update((_, _, edit bank) => {
    excess = max(bank.length() - least_slope, 0)
    bank = bank.normalize_or_zero() * (excess / (excess + 0.5))
  })

  // Blurring again leaves even the deepest drift with no edge and a round crest.
  blurred(blurred(banks))
}

fn depth_at(depths: gpu.Buffer<F32>, x: Int, y: Int) -> F32 {
  depths.items()[y.clamp(0, rows - 1) * columns + x.clamp(0, columns - 1)]
}

fn blurred(sharp: g.Grid<Vec2>) -> g.Grid<Vec2> {
  var soft = g.Grid.filled(columns, rows, Vec2.zero())
  soft.update((x, y, edit sum) => {
    for down in -1..=1 {
      for across in -1..=1 {
        sum += sharp.at(x + across, y + down) * (F32((2 - across.abs()) * (2 - down.abs())) / 16)
      }
    }
  })

  soft
}

// What a drift multiplies the ground's color by, whether that's fresh snow, ice or steps. One at
// the side of the hill fades away beyond the last cells.
pub fn Drifts.tint_at(self, at: Vec2, light: Light) -> Rgb {
  within = smoothstep(-12, 0, min(at.x, hill.width - at.x))
  tint(@banks.sample(uv_of(at)).rg() * within, light)
}

// A bank that's side-on to the light is a little dark, or a ridge that ran toward it wouldn't show.
fn tint(bank: Vec2, light: Light) -> Rgb {
  facing = bank.dot(light.shadow.normalize_or_zero()) - bank.length() * 0.25

  // After dark there's less light to tell the banks apart by, so they differ more.
  if facing < 0 {
    return (rgb(1.08, 0.83, 0.42) * (facing * (1 + light.darkness * 0.5))).map(exp)
  }

  white + rgb(1, 0.9, 0.65) * (facing * (0.8 + light.darkness * 2.8))
}
