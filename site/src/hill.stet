// The shape of the hill under the snow. The viewer looks at its face, so x runs to the right, and y
// runs down the picture and down the slope. One unit is one cell of snow.
import math { tau }
import shading { Vec2, cos, exp, noise, sin, smoothstep, vec2 }
import ./snow { CellId, columns, rows }

pub const width: F32 = F32(columns)
pub const height: F32 = F32(rows)

// The slope levels out into a meadow here.
pub const foot: F32 = 172

// The face has four bowls side by side, with ridges between them.
pub const bowl_count = 4
pub const bowl_width: F32 = 70
pub type BowlId = Int where 0 <= it < bowl_count

pub fn bowl_center(bowl: BowlId) -> F32 { 55 + F32(bowl) * bowl_width }

// The y at which the hill meets the sky.
pub fn skyline(x: F32) -> F32 { 88 - 56 * exp(-((x - 196) / 128).powi(2)) }

// The y at which the level top ends, and the slope begins.
pub fn brow(x: F32) -> F32 { skyline(x) + 13 }

// The slope steepens toward the summit, so the highest starts are much the fastest.
pub fn elevation(at: Vec2) -> F32 {
  rise = max(foot - at.y, 0)
  rise * (0.07 + rise * 0.0021) + folds(at)
}

// The winding bowls and the rolls within them, which swing a sled from side to side.
pub fn folds(at: Vec2) -> F32 {
  winding = sin(at.y * 0.052 + at.x * 0.012) * 5
  ridges = 6 - cos((at.x + winding - bowl_center(0)) * (F32(tau) / bowl_width)) * 6
  rolls = noise(at * vec2(0.06, 0.03)) * 3
  (ridges * (0.55 + (88 - skyline(at.x)) * 0.012) + rolls) * smoothstep(foot + 10, foot - 50, at.y)
}

// How much the tussocks under the snow slow a walker down. It's what makes paths wind.
pub fn unevenness(at: Vec2) -> F32 {
  0.5 + noise(vec2(at.x * 0.1 + sin(at.y * 0.1) * 0.7, at.y * 0.05) + 40) * 1.4
}

// The way that a surface rises at a place, and how steeply.
pub fn gradient(at: Vec2, surface: fn(Vec2) -> F32) -> Vec2 {
  vec2(
    surface(at + vec2(0.5, 0)) - surface(at - vec2(0.5, 0)),
    surface(at + vec2(0, 0.5)) - surface(at - vec2(0, 0.5)),
  )
}

// The nearest place where someone can stand.
pub fn confine(at: Vec2) -> Vec2 {
  x = at.x.clamp(1, width - 1)
  vec2(x, min(max(at.y, skyline(x) + 1), height - 1))
}

// Whether someone could stand at a place, give or take a unit. It's false if that isn't a number.
pub fn is_on_hill(at: Vec2) -> Bool { (confine(at) - at).length() <= 1 }

pub fn has_cell_at(at: Vec2) -> Bool { 0 <= at.x < width and 0 <= at.y < height }

// The cell of snow that's nearest to a place.
pub fn cell_at(at: Vec2) -> CellId {
  at.y.to_int_clamped(0, rows - 1) * columns + at.x.to_int_clamped(0, columns - 1)
}

pub fn center_of(cell: CellId) -> Vec2 {
  vec2(F32(cell % columns) + 0.5, F32(cell / columns) + 0.5)
}
