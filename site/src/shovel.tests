import shading { vec2 }
import ./snow { CellId }
import ./surface

fn heap_for(ticks: Int, center: Vec2) -> Snow {
  var ground = Snow.new(12, 60), dice = Dice.new(1)
  for _ in 0..ticks { heap(center, 1.0 / 30.0, edit ground, edit dice) }
  ground
}

test "a bump rises out of the snow around it, and stops growing" {
  for ticks in [30, 900] {
    ground = heap_for(ticks, vec2(100.5, 120.5))
    expect 72 + 50 < ground.cells[hill.cell_at(vec2(100, 120))].units() <= 72 + tallest
    expect ground.cells[hill.cell_at(vec2(107, 120))].units() < 72
    expect ground.cells[hill.cell_at(vec2(113, 120))].units() == 72
    expect ground.cells.sum(cell => cell.units()) == 72 * snow.cell_count
  }
}

test "nothing can be built in the sky, or off the edge" {
  for center in [vec2(30, 10), vec2(-40, 150), vec2(100, 260)] {
    expect heap_for(30, center).cells.all(cell => cell.units() == 72)
  }
}

test "a bump can be built on top of a drift that's already taller than one" {
  var ground = Snow.new(12, 60), dice = Dice.new(1)
  center = vec2(100.5, 120.5)
  for cell in 0..snow.cell_count {
    for _ in 0..(600 - (hill.center_of(cell) - center).length() * 30).to_int_clamped(0, 600) {
      ground.fall(cell)
    }
  }

  heap(center, 3, edit ground, edit dice)
  expect ground.cells[hill.cell_at(center)].units() == 72 + 600 + tallest
}

// The cells that are no more than five away from one, across and down.
fn cells_around(cell: CellId) -> List<CellId> {
  at = hill.center_of(cell)
  List.filled_by(121, k => hill.cell_at(at + vec2(F32(k % 11 - 5), F32(k / 11 - 5))))
}

// Takes each pair of nearby cells where the picture shows one well above the other, and returns the
// percentage of them that a sled feels the same way round.
pub fn percent_felt_as_drawn(ground: Snow) -> Int {
  var drawn = 0, felt = 0
  for id, high in ground.cells {
    if high.heaped <= 15 { continue }
    for other in cells_around(id) {
      low = ground.cells[other]
      if high.heaped - low.heaped <= 15 { continue }
      drawn += 1
      if surface.depth(high) > surface.depth(low) { felt += 1 }
    }
  }

  felt * 100 / drawn
}

// The places for a bump, and then for ten rounds of eight others around it.
pub fn ringed(center: Vec2) -> List<Vec2> {
  [center] + List.filled_by(80, k => center + direction(F32(k % 8) * F32(tau) / 8) * 9)
}

fn built_at(places: [Vec2], seconds: F32) -> Snow {
  var ground = Snow.new(12, 60), dice = Dice.new(1)
  for at in places { heap(at, seconds, edit ground, edit dice) }
  ground
}

test "when a ring of bumps digs to the ground, its low edges still stand above the trench" {
  set_time_limit(1m)
  ground = built_at(ringed(vec2(100.5, 120.5)), 1)
  expect ground.cells.any(cell => cell.units() == 0)
  expect percent_felt_as_drawn(ground) >= 99

  // These are drawn as part of a mound, though they're no higher than the untouched hill.
  var low_edges = 0
  for id, cell in ground.cells {
    if cell.heaped <= 15 or cell.units() > 72 { continue }
    low_edges += 1
    expect cells_around(id).any(other => ground.cells[other].units() + cell.heaped < cell.units())
  }

  expect low_edges >= 10
}

test "bumps that are built all over each other are felt as they're drawn, and just where they're put" {
  set_time_limit(1m)
  var dice = Dice.new(each(1, 2, 3))
  span = each(F32(8), 20)
  places = List.filled_by(40, _ => vec2(100.5, 120.5) + dice.offset(span))
  ground = built_at(places, each(F32(0.4), 1.5))
  expect percent_felt_as_drawn(ground) >= 95
  for id, cell in ground.cells {
    if cell.heaped > 0 {
      expect places.any(at => (hill.center_of(id) - at).length() < 6)
    }
  }
}
