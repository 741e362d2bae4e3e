import ./surface

fn run(edit weather: Weather, from: F32, to: F32, edit ground: Snow) {
  var dice = Dice.new(1)
  for tick in day.ticks(from)..day.ticks(to) { weather.step(tick, edit ground, edit dice) }
}

test "a flurry buries the groove under it, leaves the rest alone, and blows over" {
  var weather = Weather(), ground = Snow.new(0, 60)
  (under, far) = (hill.cell_at(vec2(104, 100)), hill.cell_at(vec2(150, 100)))
  for cell in [under, far] { ground.polish(cell, 1000) }

  weather.send_flurry(vec2(100, 100))
  run(edit weather, 0, 8, edit ground)
  expect weather.flurries.is_empty()
  expect surface.slickness(ground.cells[under]) < 0.1 and ground.cells[under].polish > 100
  expect surface.slickness(ground.cells[far]) > 0.9 and ground.cells[far].units() == 60
}

test "holding the pointer down doesn't pile flurries up without limit" {
  var weather = Weather()
  for _ in 0..9 { weather.send_flurry(vec2(100, 100)) }
  expect weather.flurries.size == 1

  for x in 0..99 { weather.send_flurry(vec2(F32(x) * 30, 150)) }
  expect weather.flurries.size == most_flurries
}

test "the night's snow covers the whole hill, and the grooves are still there under it" {
  var weather = Weather(), ground = Snow.new(0, 60)
  ground.polish(30_000, 1000)
  run(edit weather, 315, 350, edit ground)
  expect ground.cells.all(cell => 4 <= cell.loose <= 12)
  expect ground.cells[30_000].polish > 400
}

// The most units that one flurry leaves on any cell.
fn deepest_from(at: Vec2) -> Int {
  var weather = Weather(), ground = Snow.new(0, 0)
  weather.send_flurry(at)
  run(edit weather, 0, 8, edit ground)
  ground.cells.map(cell => cell.units()).max() else 0
}

test "a flurry over the corner of the meadow builds no tower there" {
  expect 15 < deepest_from(vec2(310, 195)) < 45
}

test "wherever a flurry is sent, it piles up much as it does in the middle" (across: u8, down: u8) {
  // Flakes fall at random, so the deepest cell varies by about a fifth.
  at = vec2(F32(across) / 255 * hill.width, F32(down) / 255 * hill.height)
  expect deepest_from(at) < deepest_from(vec2(160, 100)) * 3 / 2
}
