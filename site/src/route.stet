// The easiest way to walk somewhere. Trodden snow is easy, deep snow is hard and ice is worse, so
// walkers follow each other's prints and keep off the runs. That's how stairways come about.
import bytes { Bytes }
import shading { Vec2, mix, sqrt, vec2 }
import ./hill
import ./runs
import ./scenery
import ./snow { Cell, Snow }
import ./surface

// Routes are worked out on squares that are this many cells wide.
const square_size = 2
const columns = snow.columns / square_size
const rows = snow.rows / square_size
const square_count = columns * rows

// This is more effort than any real walk takes.
const unreached: F32 = 100_000

// How hard one unit of walking is, where a well-worn path takes 1.
fn effort(cell: Cell) -> F32 {
  mix(2.1, 1, sqrt(surface.roughness(cell))) + surface.powder(cell) * 0.3
}

// How much the ground itself multiplies the effort in each square. Climbing straight into
// the starts is frowned on, so that counts for more.
pub fn survey_terrain() -> List<F32> {
  List.filled_by(square_count, square => {
    at = center_of(square)
    if at.y < hill.skyline(at.x) { return 30 }
    if scenery.lone_pines.any(pine => (at - pine.at).length() < 4.5) { return 30 }
    hill.unevenness(at) * (if runs.is_below_a_start(at) { 4 } else { 1 })
  })
}

pub fn is_sound_terrain(terrain: [F32]) -> Bool {
  terrain.size == square_count and terrain.all(factor => 0 < factor <= 30)
}

// The effort of crossing each square, as the snow is now and with the cocoa stand where it is.
pub fn survey(ground: Snow, terrain: [F32], stand: Vec2) -> List<F32> {
  cells = List.filled_by(square_count, square => mean_cell(ground, square))
  ice = cells.map(cell => surface.slickness(cell))
  List.filled_by(square_count, square => {
    // Sleds come flying down the ice, so walkers keep some way from it too.
    danger = ice[square] * 10 + ice[max(square - 2, 0)..min(square + 3, square_count)].sum() * 2.5
    from_stand = (center_of(square) - stand + vec2(0, 2.5)) / vec2(7, 3.5)
    crossing = if from_stand.length_squared() < 1 { 30 } else { effort(cells[square]) + danger }
    crossing * terrain[square] * F32(square_size)
  })
}

// The average of a square's four cells.
fn mean_cell(ground: Snow, square: Size) -> Cell {
  first = (square / columns * snow.columns + square % columns) * square_size
  (a, b) = (ground.cells[first], ground.cells[first + 1])
  (c, d) = (ground.cells[first + snow.columns], ground.cells[first + snow.columns + 1])
  Cell {
    loose: (a.loose + b.loose + c.loose + d.loose) / 4,
    packed: (a.packed + b.packed + c.packed + d.packed) / 4,
    polish: (a.polish + b.polish + c.polish + d.polish) / 4,
    tread: (a.tread + b.tread + c.tread + d.tread) / 4,
  }
}

fn center_of(square: Size) -> Vec2 {
  vec2(F32(square % columns) + 0.5, F32(square / columns) + 0.5) * F32(square_size)
}

// `remaining` has the effort from each square to the goal.
pub type Route { remaining: List<F32> } where remaining.size == square_count
pub Route is Bytes

pub fn Route.is_sound(self) -> Bool { @remaining.all(left => 0 <= left <= unreached) }

pub fn Route.new(efforts: [F32], is_goal: fn(Vec2) -> Bool) -> Route {
  require efforts.size == square_count

  var route = Route {
    remaining: List.filled_by(square_count, square => if is_goal(center_of(square)) {
      0
    } else {
      unreached
    }),
  }

  // One sweep down the hill and one back up find any way that doubles back at most once.
  for row in 0..rows { route.sweep(row, efforts) }
  for row in reverse 0..rows { route.sweep(row, efforts) }
  route
}

fn Route.sweep(edit self, row: Int, efforts: [F32]) {
  for column in 0..columns { @relax(column, row, efforts[row * columns + column]) }
  for column in reverse 0..columns { @relax(column, row, efforts[row * columns + column]) }
}

// Lowers a square's remaining effort, if its neighbors offer a better way. Blending the best from
// each axis, as a wave would spread, lets a path run at any angle.
fn Route.relax(edit self, column: Int, row: Int, crossing: F32) {
  across = min(@at(column - 1, row), @at(column + 1, row))
  down = min(@at(column, row - 1), @at(column, row + 1))
  gap = (across - down).abs()
  offered = if gap >= crossing {
    min(across, down) + crossing
  } else {
    (across + down + sqrt(2 * crossing * crossing - gap * gap)) / 2
  }

  if offered < @at(column, row) { @remaining[row * columns + column] = offered }
}

fn Route.at(self, column: Int, row: Int) -> F32 {
  @remaining[row.clamp(0, rows - 1) * columns + column.clamp(0, columns - 1)]
}

pub fn Route.effort_from(self, at: Vec2) -> F32 {
  (column, row) = square_at(at)
  @at(column, row)
}

// The way to go from here, which has a length of 1, or of 0 at the goal. It only looks at neighbors
// that are nearer the goal, since the steep sides of a narrow path would otherwise trap a walker.
pub fn Route.way_from(self, at: Vec2) -> Vec2 {
  (column, row) = square_at(at)
  here = @at(column, row)
  across = descent(@at(column - 1, row), here, @at(column + 1, row))
  down = descent(@at(column, row - 1), here, @at(column, row + 1))

  // If the square between two good ways is no nearer, it could send a walker straight back.
  between = @at(column + (if across < 0 { -1 } else { 1 }), row + (if down < 0 { -1 } else { 1 }))
  way = if between < here {
    vec2(across, down)
  } else if across.abs() > down.abs() {
    vec2(across, 0)
  } else {
    vec2(0, down)
  }

  way.normalize_or_zero()
}

// How much there is to gain along one axis, which is negative if that's by going backward.
fn descent(before: F32, here: F32, after: F32) -> F32 {
  if before < after { -max(here - before, 0) } else { max(here - after, 0) }
}

fn square_at(at: Vec2) -> (Int, Int) {
  square = at / F32(square_size)
  (square.x.to_int_clamped(0, columns - 1), square.y.to_int_clamped(0, rows - 1))
}
