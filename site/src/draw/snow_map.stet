// The snow's cells, as textures that shaders can blend between.
import gpu
import graphics as g
import shading { Rgba, Vec2, rgba, smoothstep, vec2 }
import ../hill
import ../snow { Cell, Snow, columns, rows }
import ../surface

// A hollow that's more units than this below the mean depth is drawn with a flat bottom.
const deepest_hollow = 80

// `cells` has each cell's depth, powder, slickness and roughness. `smoothed` has the snow's slope
// in place of the first two, and mipmaps for a glow.
pub type SnowMap { cells: g.Texture, smoothed: g.Texture }

pub fn SnowMap.new() -> SnowMap {
  SnowMap {
    cells: g.create_writable_texture(columns, rows),
    smoothed: g.create_writable_texture(columns, rows, sampler: g.Sampler {
      repeats: false,
      most_mipmaps: 3,
    }),
  }
}

pub fn SnowMap.update(self, ground: Snow) {
  floor = ground.fallen / snow.cell_count - deepest_hollow
  words = gpu.Buffer.of(ground.cells.map(cell => to_word(cell, floor)))
  @cells.fill((x, y) => measures(from_word(words.items()[y * columns + x])))
  @smoothed.fill((x, y) => smooth(@cells, x, y))
}

// A cell goes to the GPU as four bytes. Snow builds up from day to day, so the packed snow is
// counted from a floor that rises with it.
fn to_word(cell: Cell, floor: Int) -> u32 {
  (packed, loose) = ((cell.packed - floor).clamp(0, 255), min(cell.loose, 255))
  u32(packed + loose * 0x100 + cell.polish / 4 * 0x1_0000 + cell.tread / 4 * 0x100_0000)
}

fn from_word(word: u32) -> Cell {
  Cell {
    packed: word & 255,
    loose: (word >> 8) & 255,
    polish: min(((word >> 16) & 255) * 4, 1000),
    tread: min((word >> 24) * 4, 1000),
  }
}

expect from_word(to_word(Cell { loose: 3, packed: 70, polish: 1000, tread: 40 }, 10))
  == Cell { loose: 3, packed: 60, polish: 1000, tread: 40 }

fn measures(cell: Cell) -> Rgba {
  rgba(surface.depth(cell), surface.powder(cell), surface.slickness(cell), surface.roughness(cell))
}

// Each sample falls between four cells, and so averages them.
fn smooth(cells: g.Texture, x: Size, y: Size) -> Rgba {
  center = vec2(F32(x), F32(y)) + 0.5
  (a, b) =
    (cells.sample(uv_of(center + vec2(-0.4, -0.4))), cells.sample(uv_of(center + vec2(0.4, -0.4))))
  (c, d) =
    (cells.sample(uv_of(center + vec2(-0.4, 0.4))), cells.sample(uv_of(center + vec2(0.4, 0.4))))
  slope = vec2(b.r + d.r - a.r - c.r, c.r + d.r - a.r - b.r) / 1.6
  finish = cells.sample(uv_of(center)).mix((a + b + c + d) / 4, 0.6)
  rgba(slope.x, slope.y, finish.b, finish.a)
}

pub fn uv_of(at: Vec2) -> Vec2 { at / vec2(hill.width, hill.height) }

// This is 1 where there are cells, and fades to 0 at their edge. Beyond it, the snow is untouched.
pub fn within(at: Vec2) -> F32 { smoothstep(0, 3, min(at.x, hill.width - at.x)) }

// The snow at one place. `nearby_slickness` is averaged over several cells.
pub data Patch { slope: Vec2, slickness: F32, roughness: F32, nearby_slickness: F32 }

pub fn SnowMap.at(self, at: Vec2) -> Patch {
  here = @smoothed.sample(uv_of(at)) * within(at)
  nearby = @smoothed.sample(uv_of(at), mip_level: 2.4) * within(at)
  Patch {
    // Ruts are drawn in sharp relief. A drift's banks aren't, or they would give it an outline.
    slope: here.rg() * smoothstep(0.13, 0.06, nearby.rg().length()),
    slickness: here.b,
    roughness: here.a,
    nearby_slickness: nearby.b,
  }
}

pub fn SnowMap.powder_at(self, at: Vec2) -> F32 { @cells.sample(uv_of(at)).g }
