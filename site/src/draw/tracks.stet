// The fine lines of runners and the prints of boots, which are too small for the snow's cells. They
// are only for show, and fade wherever the cells say that there's loose snow.
import gpu
import graphics as g
import shading { Camera2d, Quad, Rgba, Vec2, fract, mix, random, rgba, smoothstep, vec2 }
import ../child { Child }
import ../day { tick_seconds }
import ../hill
import ../snow { CellId, Snow, columns, rows }
import ../world { World }
import ./snow_map { SnowMap, uv_of, within }

const pixels_per_cell = 8
const ticks_between_fades = 20

// `depth` is how strongly it shows, from 0 to 1.
data Mark { at: Vec2, heading: Vec2, length: F32, depth: F32, is_boot: Bool }

// In `texture`, red is for runners and green is for boots. `fresh` has the marks that aren't on it
// yet.
pub type Tracks { pub readonly texture: g.Texture, fresh: List<Mark> = [], unfaded_ticks: Size = 0 }

pub fn Tracks.new(ground: Snow) -> Tracks {
  texture = g.create_texture_by_drawing(
    columns * pixels_per_cell,
    rows * pixels_per_cell,
    shading.transparent,
    (edit _) => {},
    format: :rg16_float,
    sampler: g.Sampler { repeats: false, most_mipmaps: 1 },
  )

  Tracks { texture, fresh: prints_on(ground) }
}

// A reopened hill has no record of each boot, so it gets a print on every cell that has been
// trodden. A lone print is fainter the more that its tread has worn away.
fn prints_on(ground: Snow) -> List<Mark> {
  var prints = List<Mark>()
  for id, cell in ground.cells {
    if cell.tread == 0 { continue }
    prints.push(Mark {
      at: print_place(id),
      heading: vec2(0, 1),
      length: 0.9,
      depth: smoothstep(12, 36, F32(cell.tread)),
      is_boot: true,
    })
  }

  prints
}

// Each print is a little off its cell's center, so that they don't fall in rows.
pub fn print_place(id: CellId) -> Vec2 {
  hill.center_of(id) + (vec2(random(id * 2), random(id * 2 + 1)) - 0.5) * 0.6
}

// Call this after each tick.
pub fn Tracks.record(edit self, world: World) {
  @unfaded_ticks += 1
  for child in world.crowd.children {
    if mark_of(child) is some(mark) { @fresh.push(mark) }
  }
}

fn mark_of(child: Child) -> Mark? {
  (body, length) = (child.body, child.body.velocity.length() * tick_seconds)
  if child.activity is :riding(ride) {
    if ride.is_airborne() { return none }
    at = body.at - body.heading * (length / 2)
    return Mark {
      at,
      heading: body.heading,
      length,
      depth: 0.6 + random(child.number) * 0.4,
      is_boot: false,
    }
  }

  // A child who has spilled, or has only just stopped, has some speed but takes no steps.
  if child.activity is :fallen(_) | :pondering(_) { return none }
  if fract(body.paces) >= length { return none }
  Mark { at: body.footprint(), heading: body.heading, length: 0.9, depth: 1, is_boot: true }
}

pub fn Tracks.update(edit self, map: SnowMap) {
  is_due = @unfaded_ticks >= ticks_between_fades
  if @fresh.is_empty() and not is_due { return }
  seconds = F32(@unfaded_ticks) * tick_seconds
  marks = gpu.Buffer.of(replace(edit @fresh, []))
  @texture.redraw(none, (edit pass) => {
    pass.camera = Camera2d { top_left: Vec2.zero(), size: vec2(hill.width, hill.height) }
    if is_due {
      pass.fill_with_alpha(:multiply, pixel => fading(map, pixel.position_2d(), seconds))
    }

    pass.draw_quads(marks, :alpha, mark => mark.quad(), (pixel, mark) => mark.color_at(pixel.uv))
  })

  if is_due { @unfaded_ticks = 0 }
}

fn fading(map: SnowMap, at: Vec2, seconds: F32) -> Rgba {
  shading.gray(shading.exp(-seconds * mix(0.012, 0.07, map.powder_at(at).powi(2)))).opaque()
}

fn Mark.quad(self) -> Quad {
  width: F32 = if @is_boot { 0.65 } else { 1.4 }
  Quad {
    center: @at,
    across: @heading * (@length / 2),
    down: @heading.perpendicular() * (width / 2),
  }
}

// A mark wipes out what was under it, so the newest ones always show.
fn Mark.color_at(self, uv: Vec2) -> Rgba {
  if @is_boot {
    from_center = (uv - 0.5).length()
    return rgba(
      0,
      smoothstep(0.38, 0.24, from_center) * @depth,
      0,
      smoothstep(0.5, 0.42, from_center),
    )
  }

  across = (uv.y - 0.5).abs()
  rgba(
    smoothstep(0.15, 0.03, (across - 0.28).abs()) * @depth,
    0,
    0,
    smoothstep(0.5, 0.42, across) * 0.8,
  )
}

// How strongly runners (x) and boots (y) have marked a place.
pub fn marks_at(texture: g.Texture, pixel: g.Fragment) -> Vec2 {
  at = pixel.position_2d()
  pixel.sample(texture, uv_of(at)).rg() * within(at)
}
