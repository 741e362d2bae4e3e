// The snow on the hill, counted in whole units on a grid of cells. Other modules can only change it
// through these methods, so the rules here hold whatever they do.
import bytes { Bytes }

pub const columns = 320
pub const rows = 200
pub const cell_count = columns * rows

// Cells are numbered in rows, from the top left.
pub type CellId = Int where 0 <= it < cell_count

pub const full_finish = 1000
pub type Finish = Int where 0 <= it <= full_finish

// `loose` and `packed` are units of snow. Runners leave `polish` on it, and boots leave `tread`.
// `heaped` isn't more snow. It says how many units the cell owes to a bump that the viewer built.
pub data Cell { loose: Size, packed: Size, polish: Finish = 0, tread: Finish = 0, heaped: Size = 0 }

pub fn Cell.units(self) -> Int { @loose + @packed }

pub fn Cell.unheaped(self) -> Int { @units() - @heaped }

// Snow that nobody has been on has this much powder. Any more settles under its own weight.
pub const deepest_powder = 12

// Stepping by a large prime visits every cell in turn, so snow that's laid in this order is even.
pub fn cell_in_turn(turn: Int) -> CellId { turn.floor_mod(cell_count) * 7919 % cell_count }

pub type Snow {
  pub readonly cells: List<Cell>,
  pub readonly fallen: Int,
  pub readonly heaped: Int = 0,
} where cells.size == cell_count
  // Every unit that has ever fallen is still on the hill.
  claim @cells.sum(cell => cell.loose + cell.packed) == @fallen
  // The bumps hold all that has been heaped into them, and no more.
  claim @cells.sum(cell => cell.heaped) == @heaped
  // No cell counts more heaped snow than it has, so a mound is never drawn from snow that has gone.
  claim every cell in @cells { cell.heaped <= cell.loose + cell.packed }

pub Snow is Bytes

// An even blanket of loose snow, on top of older snow that's packed.
pub fn Snow.new(loose: u8, packed: u8) -> Snow {
  claim result.fallen == (loose + packed) * cell_count
  claim result.heaped == 0

  Snow {
    cells: List.filled(cell_count, Cell { loose, packed }),
    fallen: (Int(loose) + Int(packed)) * cell_count,
  }
}

// Whether two states of the snow agree everywhere, apart from at most two cells.
spec fn differs_only_at(before: Snow, after: Snow, first: CellId, second: CellId) -> Bool {
  every at in 0..cell_count {
    at == first or at == second or after.cells[at] == before.cells[at]
  }
}

// No cell has lost any polish, or gained any tread.
pub spec fn only_polished(before: Snow, after: Snow) -> Bool {
  every at in 0..cell_count {
    after.cells[at].polish >= before.cells[at].polish
      and after.cells[at].tread <= before.cells[at].tread
  }
}

// One unit falls from the sky. This is the only way that snow is added.
pub fn Snow.fall(edit self, at: CellId) {
  claim @fallen == old @fallen + 1 and @heaped == old @heaped
  claim @cells[at] == Cell { ..old @cells[at], loose: @cells[at].loose }
  claim @cells[at].loose == old @cells[at].loose + 1
  claim differs_only_at(old self, self, at, at)

  @cells[at].loose += 1
  @fallen += 1
}

// Moves `units` from one cell to another, or as many as there are. Loose snow goes first, and all
// of it lands loose. A bump is packed, so digging into its packed snow carries some of it along,
// as does taking loose snow from a cell that has no other.
pub fn Snow.push(edit self, from: CellId, to: CellId, units: Size) {
  spec moved = if from == to { 0 } else { min(units, old @cells[from].units()) }

  claim @fallen == old @fallen and @heaped == old @heaped
  claim @cells[from].units() == old @cells[from].units() - moved
  claim @cells[to].loose == old @cells[to].loose + moved
  claim @cells[to].packed == old @cells[to].packed
  claim @cells[from].heaped == min(
    max(old @cells[from].heaped - (old @cells[from].packed - @cells[from].packed), 0),
    @cells[from].units(),
  )

  // Heaped snow only goes where snow goes.
  claim 0 <= @cells[to].heaped - old @cells[to].heaped <= moved
  claim differs_only_at(old self, self, from, to)

  if from == to { return }
  loose = min(units, @cells[from].loose)
  packed = min(units - loose, @cells[from].packed)
  @cells[from].loose -= loose
  @cells[from].packed -= packed
  @cells[to].loose += loose + packed

  left = @cells[from].units()
  heaped = max(min(packed, @cells[from].heaped), @cells[from].heaped - left)
  @cells[from].heaped -= heaped
  @cells[to].heaped += heaped
}

// Shovels one unit onto a bump, if there's one to take. This is the only way that a bump is made.
pub fn Snow.heap(edit self, from: CellId, to: CellId) {
  spec moved = if from == to { 0 } else { min(1, old @cells[from].units()) }

  claim @fallen == old @fallen
  claim @cells[from].units() == old @cells[from].units() - moved
  claim @cells[to].units() == old @cells[to].units() + moved
  claim @cells[to].heaped == old @cells[to].heaped + moved
  claim differs_only_at(old self, self, from, to)

  if from == to or @cells[from].units() == 0 { return }
  before = @cells[to].heaped
  @push(from, to, 1)

  // A unit that was dug out of another bump has been counted already.
  if @cells[to].heaped > before { return }
  @cells[to].heaped += 1
  @heaped += 1
}

// Presses `units` of a cell's loose snow into packed snow, or as many as there are.
pub fn Snow.pack(edit self, at: CellId, units: Size) {
  claim @fallen == old @fallen
  claim @cells[at].units() == old @cells[at].units()
  claim @cells[at].loose == max(old @cells[at].loose - units, 0)
  claim differs_only_at(old self, self, at, at)

  pressed = min(units, @cells[at].loose)
  @cells[at].loose -= pressed
  @cells[at].packed += pressed
}

// A runner polishes the snow, and smooths away some of its boot prints.
pub fn Snow.polish(edit self, at: CellId, amount: Finish) {
  claim @cells[at].polish == min(old @cells[at].polish + amount, full_finish)
  claim @cells[at].tread <= old @cells[at].tread
  claim @fallen == old @fallen and @cells[at].units() == old @cells[at].units()
  claim differs_only_at(old self, self, at, at)

  @cells[at].polish = min(@cells[at].polish + amount, full_finish)
  @cells[at].tread = max(@cells[at].tread - amount, 0)
}

// A boot roughens the snow, and scuffs away some of its polish.
pub fn Snow.roughen(edit self, at: CellId, amount: Finish) {
  claim @cells[at].tread == min(old @cells[at].tread + amount, full_finish)
  claim @cells[at].polish == max(old @cells[at].polish - amount, 0)
  claim @fallen == old @fallen and @cells[at].units() == old @cells[at].units()
  claim differs_only_at(old self, self, at, at)

  @cells[at].tread = min(@cells[at].tread + amount, full_finish)
  @cells[at].polish = max(@cells[at].polish - amount, 0)
}

// Weather wears away a share of both finishes, which is given in thousandths.
pub fn Snow.fade(edit self, at: CellId, share: Finish) {
  claim @cells[at].polish <= old @cells[at].polish and @cells[at].tread <= old @cells[at].tread
  claim @fallen == old @fallen and @cells[at].units() == old @cells[at].units()
  claim differs_only_at(old self, self, at, at)

  @cells[at].polish = @cells[at].polish * (full_finish - share) / full_finish
  @cells[at].tread = @cells[at].tread * (full_finish - share) / full_finish
}

// The rake's work on a cell: how much less of it counts as heaped, and the units that it loses.
pub data Cut { at: CellId, heaped: Size = 0, units: Size }

pub data Fill { at: CellId, units: Size }

// No cell has gained heaped snow, and every groove and stairway is as it was, under no more powder.
pub spec fn only_raked(before: Snow, after: Snow) -> Bool {
  every at in 0..cell_count { is_raked_from(before.cells[at], after.cells[at]) }
}

spec fn is_raked_from(was: Cell, now: Cell) -> Bool {
  now.heaped <= was.heaped
    and now.polish == was.polish
    and now.tread == was.tread
    and (now.loose <= was.loose or was.polish + was.tread == 0)
}

// What a Snow claims, while some of its units are on the rake.
spec fn adds_up(cells: [Cell], carried: Int, fallen: Int, heaped: Int) -> Bool {
  carried >= 0
    and cells.sum(cell => cell.loose + cell.packed) + carried == fallen
    and cells.sum(cell => cell.heaped) == heaped
    and every cell in cells { cell.heaped <= cell.loose + cell.packed }
}

// Takes snow from some cells and gives it to others. Any that's left over is scattered on the whole
// hill, from `turn` on, and any that's lacking is gathered in the same way. Returns how many cells
// have had their turn. This is the only way that a bump is unmade.
pub fn Snow.rake(edit self, cuts: [Cut], fills: [Fill], turn: Size) -> Size {
  claim @fallen == old @fallen and @heaped <= old @heaped
  claim only_raked(old self, self)
  claim every at in 0..cell_count {
    @cells[at].heaped == (old @cells)[at].heaped
      or any cut in cuts { cut.at == at and cut.heaped > 0 }
  }

  var carried = 0
  for cut in cuts {
    invariant adds_up(@cells, carried, @fallen, @heaped)

    edit cell = @cells[cut.at]
    flattened = min(cut.heaped, cell.heaped)
    cell.heaped -= flattened
    @heaped -= flattened
    carried += cell.lift(cut.units)
    cell.fluff()
  }

  lacking = max(fills.sum(fill => fill.units) - carried, 0)
  for k in 0..min(lacking, cell_count) {
    invariant adds_up(@cells, carried, @fallen, @heaped)

    carried += @cells[cell_in_turn(turn + k)].lift((lacking - k).ceil_div(cell_count))
  }

  // Snow is laid packed, or it would bury the grooves and stairways.
  for fill in fills {
    invariant adds_up(@cells, carried, @fallen, @heaped)

    laid = min(fill.units, carried)
    @cells[fill.at].packed += laid
    @cells[fill.at].fluff()
    carried -= laid
  }

  left_over = carried
  for k in 0..min(left_over, cell_count) {
    invariant adds_up(@cells, carried, @fallen, @heaped)
    invariant if left_over <= cell_count { carried == left_over - k }
    invariant k < cell_count or carried == 0

    laid = carried.ceil_div(cell_count - k)
    @cells[cell_in_turn(turn + k)].packed += laid
    carried -= laid
  }

  (lacking + left_over) % cell_count
}

// Takes up to `units` that aren't heaped, and returns how many. The powder on top is left for last,
// apart from any that has yet to settle.
fn Cell.lift(edit self, units: Size) -> Size {
  lifted = min(units, @unheaped())
  loose = min(lifted, max(@loose - deepest_powder, max(lifted - @packed, 0)))
  @loose -= loose
  @packed -= lifted - loose
  lifted
}

// The shovel packs the snow or scrapes it bare. Where there are no tracks, it gets its powder back.
fn Cell.fluff(edit self) {
  if @polish > 0 or @tread > 0 { return }
  loosened = min(max(deepest_powder - @loose, 0), @packed)
  @packed -= loosened
  @loose += loosened
}
