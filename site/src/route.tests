import ./dice { Dice }

const goal: Vec2 = vec2(160, 100)

fn route_over(ground: Snow) -> Route {
  Route.new(
    survey(ground, List.filled(square_count, F32(1)), Vec2.zero()),
    at => (at - goal).length() < 3,
  )
}

// The places that someone passes on the way to the goal.
fn walk(route: Route, from: Vec2) -> List<Vec2> {
  var path: List<Vec2> = [from], at = from
  while (at - goal).length() > 3 and path.size < 999 {
    at += route.way_from(at) * 0.5
    path.push(at)
  }

  path
}

test "the way over even ground is straight, from any side" {
  route = Route.new(List.filled(square_count, F32(2)), at => (at - goal).length() < 3)
  for from in [vec2(160, 190), vec2(20, 160), vec2(310, 130), vec2(200, 50), vec2(1, 199)] {
    expect F32(walk(route, from).size) * 0.5 < (from - goal).length() * 1.03
  }
}

test "a walker goes out of their way to use a trodden path" {
  var ground = Snow.new(0, 60)
  for y in 100..snow.rows {
    for x in 170..174 { ground.roughen(y * snow.columns + x, 1000) }
  }

  path = walk(route_over(ground), vec2(160, 190))
  expect path.filter(at => 120 < at.y < 170).all(at => 170 < at.x < 174)
  expect path.size < 300
}

test "a walker goes around a sheet of ice" {
  var ground = Snow.new(0, 60)
  for y in 130..150 {
    for x in 150..180 { ground.polish(y * snow.columns + x, 1000) }
  }

  path = walk(route_over(ground), vec2(160, 190))
  expect path.all(at => ground.cells[hill.cell_at(at)].polish == 0)
  expect path.size < 300
}

fn maze(edit dice: Dice) -> Route {
  efforts = List.filled_by(square_count, _ => if dice.chance(0.5) { F32(2) } else { F32(30) })
  Route.new(efforts, at => (at - goal).length() < 2)
}

fn steps_through_maze(seed: u32) -> Size {
  var dice = Dice.new(seed)
  route = maze(edit dice)
  walk(route, vec2(dice.between(100, 220), dice.between(50, 150))).size
}

test "no maze of paths and ice can trap a walker" (seed: u32) {
  expect steps_through_maze(seed) < 999
}

test "a walker who has two equal ways around a corner takes one of them" {
  expect steps_through_maze(1642172550) < 999
}

test "from anywhere in a maze, the way leads toward a square that's nearer the goal" (seed: u32) {
  var dice = Dice.new(seed)
  route = maze(edit dice)
  for square in 0..square_count {
    at = center_of(square)
    if (at - goal).length() < 2 { continue }
    way = route.way_from(at).map(part => if part == 0 { 0 } else { part / part.abs() })
    expect route.effort_from(at + way * F32(square_size)) < route.effort_from(at)
  }
}
