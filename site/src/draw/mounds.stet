// The viewer's bumps, which stand up from the hill as mounds of clean snow. Their shape comes from
// the snow that was heaped, and not from its depth, so no drift or rut is ever taken for one.
import gpu
import graphics as g
import shading { Rgb, Vec2, Vec3, exp, noise, rgb, rgba, smoothstep, sqrt, tanh, vec2, vec3, white }
import ../hill
import ../snow { Snow, columns, rows }
import ./ground { Spot }
import ./light { Light }
import ./snow_map { uv_of }

// No mound is drawn taller than this.
const tallest = 8

// The heaped snow is smoothed over this many cells each way.
const reach = 9

// A click heaps about this many units on a cell. Any more are spread wider, so that a mound is seen
// to grow outward as well as up.
const first_heap = 45

// In `shape`, red is the mounds' height, and green is above 0 wherever one is close. `across` has
// the heaped snow when it has only been smoothed along the rows.
pub type Mounds { across: g.Texture, shape: g.Texture, is_blank: Bool = true }

pub fn Mounds.new() -> Mounds {
  Mounds {
    across: g.create_writable_texture(columns, rows),
    shape: g.create_writable_texture(columns, rows),
  }
}

pub fn Mounds.update(edit self, ground: Snow) {
  // When the last bump has been raked away, this has to run once more.
  if @is_blank and ground.heaped == 0 { return }
  @is_blank = ground.heaped == 0
  heaped = gpu.Buffer.of(ground.cells.map(cell => F32(cell.heaped)))
  @across.fill((x, y) => {
    var sums = Vec3.zero()
    for step in -reach..=reach {
      units = heaped.items()[y * columns + (x + step).clamp(0, columns - 1)]
      sums += vec3(units, max(units - first_heap, 0), units) * bells(step, 1.6, 3.6)
    }

    rgba(sums.x, sums.y, sums.z, 0)
  })

  // The hill is seen at a slant, so a mound spreads less up and down than it does across.
  @shape.fill((x, y) => {
    var sums = Vec3.zero()
    for step in -reach..=reach {
      sums += @across.load(x, (y + step).clamp(0, rows - 1)).xyz() * bells(step, 0.8, 1.6)
    }

    // The root rounds the top. A few stray units come out below 0, and so don't show.
    height = (sqrt(sums.x + sums.y * 4) - 2.3) * 0.8
    rgba(tanh(height / tallest) * tallest, sums.z, 0, 0)
  })
}

// The weights of three blurs: a narrow one, a wide one and an even one.
fn bells(step: Int, narrow: F32, wide: F32) -> Vec3 {
  vec3(bell(F32(step), narrow), bell(F32(step), wide), 1 / F32(reach * 2 + 1))
}

fn bell(offset: F32, width: F32) -> F32 { exp((offset / width).powi(2) / -2) / (width * 2.5066) }

// A mound at the side of the hill slopes down beyond the last cells.
fn Mounds.height_at(self, at: Vec2) -> F32 {
  @shape.sample(uv_of(at)).r - max(-min(at.x, hill.width - at.x), 0) * 2
}

fn Mounds.is_near(self, at: Vec2) -> Bool { @shape.sample(uv_of(at)).g > 0 }

// What the mounds leave of the ground's color. They shade ice and stairways as they do fresh snow.
pub fn Mounds.shadow_at(self, at: Vec2, light: Light) -> Rgb {
  if not @is_near(at - light.shadow * 4) { return white }

  // Each shadow begins a little way out, so that even a low mound has one at noon.
  var looming: F32 = -1
  for step in 0..tallest {
    toward_light = at - light.shadow * (2 + F32(step) * 1.4)
    looming = max(looming, @height_at(toward_light) - F32(step) * 0.9)
  }

  white.mix(rgb(0.3, 0.37, 0.58), smoothstep(-0.1, 1.3, looming))
}

// Paints any mound that's at a pixel over the ground or the sky that's behind it.
pub fn Mounds.paint_over(self, behind: Rgb, spot: Spot, light: Light, blur: F32) -> Rgb {
  if not @is_near(spot.at) { return behind }
  Sight { lift, inside } = @look_at(spot.at)
  slope = hill.gradient(spot.at + vec2(0, lift), at => @height_at(at))

  // The crest is sharp against a dark fringe, and the foot runs smoothly into the hill.
  fringe = white.mix(rgb(0.58, 0.66, 0.82), smoothstep(-1.1, 0.2, inside))
  coverage = smoothstep(-blur * 0.6, blur * 0.6, inside) * smoothstep(0, 1.1, lift)
  (behind * fringe).mix(snow_color(spot, slope, light), coverage)
}

// A mound rises up the picture, so the snow that shows at a place stands on the ground `lift` below
// it. `inside` is how far the place is under the mound's outline, and is negative outside it.
data Sight { lift: F32, inside: F32 }

// Walks up to a place from below, and finds the first snow that's tall enough to cover it.
fn Mounds.look_at(self, at: Vec2) -> Sight {
  var sight = Sight { lift: 0, inside: -tallest }, before: F32 = -tallest
  for step in reverse 0..=tallest * 2 {
    lift = F32(step) / 2
    over = @height_at(at + vec2(0, lift)) - lift
    if sight.inside <= 0 and over > sight.inside {
      sight.lift = lift + if over > 0 { over / (over - before) / 2 } else { 0 }
    }

    (sight.inside, before) = (max(sight.inside, over), over)
  }

  sight
}

// A mound takes no polish and no steps, only faint tracks. After dark, it stands high enough to
// catch the afterglow and the moon.
fn snow_color(spot: Spot, slope: Vec2, light: Light) -> Rgb {
  lumps = hill.gradient(spot.at, at => noise(at * vec2(0.45, 0.7))) * 0.5
  normal = Vec3.of((slope * vec2(1.3, 0.9) + lumps) * -1, 1).normalize_or_zero()
  exposure = smoothstep(-0.2, 0.95, normal.dot(light.toward)) * (1 - min(spot.lighting.a, 1) * 0.25)
  glow = (light.palette.horizon * 0.3 + rgb(0.13, 0.18, 0.24)) * sqrt(light.darkness)
  dents = rgb(0.25, 0.17, 0.08) * max(spot.marks.x, spot.marks.y)
  (light.on(exposure * 1.3) + glow * (exposure + 0.12) + spot.lamplight() * 0.5) * (white - dents)
}
