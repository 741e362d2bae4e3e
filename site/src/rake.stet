// Raking a bump or a drift away. Each shrinks in proportion, so no new slope is left.
import shading { Vec2 }
import ./dice { Dice }
import ./hill
import ./relief { Relief, Slump }
import ./shovel
import ./snow { Cell, CellId, Cut, Fill, Snow, columns }

pub const reach: F32 = 13

// The shovel's tallest dome takes this many seconds to rake away.
const dome_seconds: F32 = 1.9

// A drift sinks by this many units a second, and a trench that has no bump fills as fast.
const sinking: F32 = 100

// The rake leaves slopes this steep at the edge of its work, in units for each cell. The shovel
// leaves a bump's side as steep, and a trench's wall steeper.
const steepest_side = 30
const steepest_wall = 6

// Sleds carry a bump downhill, so its trench can lie this far from its middle.
const trench_reach = shovel.reach + 4

pub data Stroke { cuts: List<Cut>, fills: List<Fill> }

// Works out what raking at a place for some time does to the snow.
pub fn stroke(
  center: Vec2,
  seconds: F32,
  day_number: Int,
  ground: Snow,
  edit dice: Dice,
) -> Stroke {
  claim every cut in result.cuts { cut.heaped == 0 or is_within(cut.at, center, reach) }

  level = relief.level_of(ground).round().to_int_clamped()
  lie = Relief.of(ground, day_number)
  slump = lie.slump(center, reach, seconds * sinking)
  mound = workable(center, reach, steepest_side, ground, cell => cell.heaped)
  var cuts = List<Cut>(), fills = List<Fill>()
  if slump is some(drift) { cuts = drift_cuts(center, drift, level, ground, dice.roll()) }

  if not mound.is_empty() {
    cuts.extend(mound_cuts(mound, seconds, level, ground, dice.roll()))

    // The trench fills by the share that the bump has lost.
    middle = middle_of(mound)
    heaped = cells_within(middle, trench_reach).sum(at => ground.cells[at].heaped)
    share = F32(cuts.sum(cut => cut.heaped)) / F32(max(heaped, mound.sum(part => part.units)))
    fills = trench_fills(middle, share, level, ground, edit dice)
    if slump is none {
      cuts.extend(lump_cuts(middle, share, level, ground, edit dice))
    }
  } else if lie.filling(center, reach, seconds * sinking) is some(share) {
    // A trench stays as long as its bump does, but a pile of bumps can leave one behind.
    if not has_bump_near(center, ground) {
      fills = trench_fills(center, share, level, ground, edit dice)
    }
  }

  Stroke { cuts, fills }
}

fn has_bump_near(center: Vec2, ground: Snow) -> Bool {
  cells_within(center, trench_reach + shovel.reach).any(at => ground.cells[at].heaped > 5)
}

// The units of a bump or a hollow that the rake can get at in one cell.
data Part { at: CellId, units: Size }

// What can go of a bump or a hollow within a circle, where `measure` is a cell's part in it. If it
// goes on beyond the circle, enough is left for a slope up to that.
fn workable(
  center: Vec2,
  radius: F32,
  steepest: Int,
  ground: Snow,
  measure: fn(Cell) -> Int,
) -> List<Part> {
  claim every part in result { is_within(part.at, center, radius) }

  beyond = cells_within(center, radius + 1.5).filter(at => {
    not is_within(at, center, radius) and measure(ground.cells[at]) > steepest
  })

  var parts = List<Part>()
  for at in cells_within(center, radius) {
    var kept = 0
    for other in beyond {
      drop = (hill.center_of(other) - hill.center_of(at)).length() * F32(steepest)
      kept = max(kept, measure(ground.cells[other]) - drop.to_int_clamped())
    }

    units = measure(ground.cells[at]) - kept
    if units > 0 { parts.push(Part { at, units }) }
  }

  parts
}

fn is_within(at: CellId, center: Vec2, radius: F32) -> Bool {
  (hill.center_of(at) - center).length() <= radius
}

fn cells_within(center: Vec2, radius: F32) -> List<CellId> {
  claim every at in result { is_within(at, center, radius) }

  (first, last) = (hill.cell_at(center - radius), hill.cell_at(center + radius))
  var found = List<CellId>()
  for row in first / columns..=last / columns {
    for column in first % columns..=last % columns {
      at = row * columns + column
      if is_within(at, center, radius) { found.push(at) }
    }
  }

  found
}

fn middle_of(mound: [Part]) -> Vec2 {
  var moment = Vec2.zero()
  for part in mound { moment += hill.center_of(part.at) * F32(part.units) }
  moment / F32(mound.sum(part => part.units))
}

// All the cells round with the same `luck`, which keeps the mound smooth.
fn mound_cuts(mound: [Part], seconds: F32, level: Int, ground: Snow, luck: F32) -> List<Cut> {
  claim result.size == mound.size and every k, cut in result { cut.at == mound[k].at }

  peak = F32(mound.map(part => part.units).max() else panic("a mound has a cell"))
  share = 1 - peak_after(peak, seconds) / peak

  // A worn bump lies partly below the level, and no snow is taken from there.
  mound.map(part => {
    above = (ground.cells[part.at].units() - level).clamp(0, part.units)
    Cut {
      at: part.at,
      heaped: share_of(part.units, share, luck),
      units: share_of(above, share, luck),
    }
  })
}

// A mound is drawn less than twice as tall for twice the snow, so its first units go the fastest,
// and it's seen to sink evenly. One that's taller than the dome, as on a drift's bank or in a pile
// of others, loses the difference in a moment.
fn peak_after(peak: F32, seconds: F32) -> F32 {
  dome = F32(shovel.tallest)
  time_left = max(min(peak / dome, 1).pow(1 / 1.5) - seconds / dome_seconds, 0)
  max(dome * time_left.pow(1.5), peak - seconds * 600)
}

// As on a mound, they all round with the same `luck`.
fn drift_cuts(center: Vec2, slump: Slump, level: Int, ground: Snow, luck: F32) -> List<Cut> {
  claim every cut in result { cut.heaped == 0 }

  var cuts = List<Cut>()
  for at in cells_within(center, slump.reach) {
    above = max(ground.cells[at].unheaped() - level, 0)
    units = share_of(above, slump.share_at(hill.center_of(at)), luck)
    if units > 0 { cuts.push(Cut { at, units }) }
  }

  cuts
}

// Sleds plow up lumps around a bump, which would throw them once it has gone.
fn lump_cuts(middle: Vec2, share: F32, level: Int, ground: Snow, edit dice: Dice) -> List<Cut> {
  claim every cut in result { cut.heaped == 0 }

  workable(middle, shovel.reach, steepest_wall, ground, cell => cell.unheaped() - level)
    .map(part => Cut { at: part.at, units: share_of(part.units, share, dice.roll()) })
}

fn trench_fills(middle: Vec2, share: F32, level: Int, ground: Snow, edit dice: Dice) -> List<Fill> {
  workable(middle, trench_reach, steepest_wall, ground, cell => level - cell.units())
    .map(part => Fill { at: part.at, units: share_of(part.units, share, dice.roll()) })
}

// Snow moves in whole units, so `luck`, from 0 to 1, decides which way a share is rounded.
fn share_of(units: Size, share: F32, luck: F32) -> Size {
  (F32(units) * share + luck).to_int_clamped(0, units)
}
