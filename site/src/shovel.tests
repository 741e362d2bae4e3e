import shading { vec2 }

fn heap_for(ticks: Int, center: Vec2) -> Snow {
  var ground = Snow.new(12, 60), dice = Dice.new(1)
  for _ in 0..ticks { heap(center, 1.0 / 30.0, edit ground, edit dice) }
  ground
}

test "a bump rises out of the snow around it, and stops growing" {
  for ticks in [30, 900] {
    ground = heap_for(ticks, vec2(100.5, 120.5))
    expect 72 + 50 < ground.cells[hill.cell_at(vec2(100, 120))].units() <= 72 + tallest
    expect ground.cells[hill.cell_at(vec2(107, 120))].units() < 72
    expect ground.cells[hill.cell_at(vec2(113, 120))].units() == 72
    expect ground.cells.sum(cell => cell.units()) == 72 * snow.cell_count
  }
}

test "nothing can be built in the sky, or off the edge" {
  for center in [vec2(30, 10), vec2(-40, 150), vec2(100, 260)] {
    expect heap_for(30, center).cells.all(cell => cell.units() == 72)
  }
}

test "a bump can be built on top of a drift that's already taller than one" {
  var ground = Snow.new(12, 60), dice = Dice.new(1)
  center = vec2(100.5, 120.5)
  for cell in 0..snow.cell_count {
    for _ in 0..(600 - (hill.center_of(cell) - center).length() * 30).to_int_clamped(0, 600) {
      ground.fall(cell)
    }
  }

  heap(center, 3, edit ground, edit dice)
  expect ground.cells[hill.cell_at(center)].units() == 72 + 600 + tallest
}
