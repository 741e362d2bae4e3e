// Building a bump. Its snow is scraped up from a ring around it, so none is added to the hill.
import math { tau }
import shading { Vec2, direction }
import ./dice { Dice }
import ./hill
import ./snow { Cell, Snow }

pub const bump_radius: F32 = 5
pub const reach: F32 = 12

// A bump's peak is heaped until it stands this many units above the snow that it's built from.
pub const tallest = 115

// Snow that stands more than this many units above its surroundings, unheaped, is a drift.
const least_drift = 40

const shovelfuls_per_second: F32 = 9000

// Works on the bump at a place for some time.
pub fn heap(center: Vec2, seconds: F32, edit ground: Snow, edit dice: Dice) {
  claim ground.fallen == old ground.fallen

  // Whatever the shovel raises a cell by counts as heaped, so none of its work is left undrawn.
  claim every id, cell in ground.cells {
    was = (old ground.cells)[id]
    cell.units() - was.units() <= cell.heaped - was.heaped
  }

  for _ in 0..(seconds * shovelfuls_per_second).to_int_clamped() {
    from = center + direction(dice.roll() * F32(tau)) * dice.between(bump_radius + 1.5, reach)
    spread = dice.roll().sqrt()
    to = center + direction(dice.roll() * F32(tau)) * (spread * bump_radius)
    if from != hill.confine(from) or to != hill.confine(to) { continue }

    // Snow is only added where the bump is still short of a smooth dome.
    (source, target) = (hill.cell_at(from), hill.cell_at(to))
    wanted = F32(tallest) * shading.smoothstep(1.1, 0, spread)
    if F32(height_of(ground.cells[target], ground.cells[source])) >= wanted { continue }
    ground.heap(source, target)
    ground.pack(target, 2)
  }
}

// How far a bump has risen above the snow around it. A drift that it's built on doesn't count.
fn height_of(bump: Cell, around: Cell) -> Int {
  rise = bump.units() - around.units()
  if rise - bump.heaped > least_drift { bump.heaped } else { rise }
}
