// The snow's cells, as textures that shaders can blend between.
import gpu
import graphics as g
import shading { Rgba, Vec2, rgba, smoothstep, vec2 }
import ../hill
import ../snow { Cell, Snow, columns, rows }
import ../surface

// A byte holds depths that are up to half of this from the mean.
const depth_range: F32 = 10

// `cells` has each cell's depth, powder, slickness and roughness. `smoothed` has the snow's slope
// in place of the first two, and mipmaps for a glow.
pub type SnowMap { cells: g.Texture, smoothed: g.Texture }

pub fn SnowMap.new() -> SnowMap {
  SnowMap {
    cells: g.create_writable_texture(columns, rows, format: :rgba8),
    smoothed: g.create_writable_texture(columns, rows, sampler: g.Sampler {
      repeats: false,
      most_mipmaps: 3,
    }),
  }
}

pub fn SnowMap.update(self, ground: Snow) {
  mean_depth = surface.depth(Cell { loose: 0, packed: max(ground.fallen / snow.cell_count, 0) })
  bytes = gpu.Buffer.of(ground.cells.map(cell => to_bytes(cell, mean_depth)))
  @cells.fill((x, y) => Rgba.from_bytes(bytes.items()[y * columns + x]))
  @smoothed.fill((x, y) => smooth(@cells, x, y))
}

fn to_bytes(cell: Cell, mean_depth: F32) -> u32 {
  depth = (surface.depth(cell) - mean_depth) / depth_range + 0.35
  rgba(depth, surface.powder(cell), surface.slickness(cell), surface.roughness(cell)).to_bytes()
}

// Each sample falls between four cells, and so averages them.
fn smooth(cells: g.Texture, x: Size, y: Size) -> Rgba {
  center = vec2(F32(x), F32(y)) + 0.5
  (a, b) =
    (cells.sample(uv_of(center + vec2(-0.4, -0.4))), cells.sample(uv_of(center + vec2(0.4, -0.4))))
  (c, d) =
    (cells.sample(uv_of(center + vec2(-0.4, 0.4))), cells.sample(uv_of(center + vec2(0.4, 0.4))))
  slope = vec2(b.r + d.r - a.r - c.r, c.r + d.r - a.r - b.r) * (depth_range / 1.6)
  finish = cells.sample(uv_of(center)).mix((a + b + c + d) / 4, 0.6)
  rgba(slope.x, slope.y, finish.b, finish.a)
}

pub fn uv_of(at: Vec2) -> Vec2 { at / vec2(hill.width, hill.height) }

// This is 1 where there are cells, and fades to 0 at their edge. Beyond it, the snow is untouched.
pub fn within(at: Vec2) -> F32 { smoothstep(0, 3, min(at.x, hill.width - at.x)) }

// The snow at one place. `nearby_slickness` is averaged over several cells.
pub data Patch { slope: Vec2, slickness: F32, roughness: F32, nearby_slickness: F32 }

pub fn SnowMap.at(self, at: Vec2) -> Patch {
  here = @smoothed.sample(uv_of(at)) * within(at)
  Patch {
    slope: here.rg(),
    slickness: here.b,
    roughness: here.a,
    nearby_slickness: @smoothed.sample(uv_of(at), mip_level: 2.4).b * within(at),
  }
}

pub fn SnowMap.powder_at(self, at: Vec2) -> F32 { @cells.sample(uv_of(at)).g }
