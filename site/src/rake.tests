import math { tau }
import shading { direction, vec2 }
import ./day
import ./surface
import ./world { World, crossings, is_same_hill, run_for, run_until }

const place: Vec2 = vec2(185, 132)

// The tool waits a moment before it starts, and letting go counts as a click.
pub fn hold_rake(edit world: World, at: Vec2, seconds: F32, frame_rate: F32 = 60) {
  for _ in 0..((seconds - 0.15) * frame_rate).to_int_clamped() {
    world.rake_snow(at, 1 / frame_rate)
  }

  world.rake_snow(at, 0.4)
}

pub fn hill_at(time: Str) -> World {
  var world = World.new(1)
  run_until(edit world, time)
  world
}

fn peak(world: World) -> Int { world.snow.cells.map(cell => cell.heaped).max() else 0 }

// How far the snow anywhere is from the hill's mean depth: the most below it, and the most above.
pub fn extremes(ground: Snow) -> (Int, Int) {
  mean = (ground.fallen + snow.cell_count / 2) / snow.cell_count
  depths = ground.cells.map(cell => cell.units() - mean)
  (-(depths.min() else 0), depths.max() else 0)
}

// Whether the snow is as level as it was, apart from the one unit that scattering may add or take.
pub fn is_as_level(now: Snow, was: Snow) -> Bool {
  extremes(now).0 <= extremes(was).0 + 1 and extremes(now).1 <= extremes(was).1 + 1
}

// Runs the world for some seconds, and counts the spills within some distance of a place.
pub fn spills_near(take world: World, at: Vec2, radius: F32, seconds: F32) -> Int {
  var spills = Set<(Size, Size)>()
  for _ in 0..day.ticks(seconds) {
    world.step()
    for child in world.crowd.children {
      if child.activity is :fallen(until) and (child.body.at - at).length() < radius {
        spills.add((child.number, until))
      }
    }
  }

  spills.size
}

test "two seconds leave no mound or trench, and sleds run as if the bump had never been built" {
  set_time_limit(5m)
  var world = hill_at("12:00")
  untouched = copy world.snow
  world.heap_snow(place, 2.25)
  expect spills_near(world, place, 25, 180) > 50

  hold_rake(edit world, place, 2)
  expect world.snow.heaped == 0 and is_as_level(world.snow, untouched)
  for id, cell in world.snow.cells {
    was = untouched.cells[id]
    expect (cell.polish, cell.tread) == (was.polish, was.tread)
    expect surface.slickness(cell) >= surface.slickness(was)
  }

  expect spills_near(world, place, 25, 180) <= 5
}

test "a bump on fresh snow leaves fresh snow, at any frame rate and with a poor aim" {
  set_time_limit(2m)
  (frame_rate, aim) = (each(F32(10), 60, 144), each(vec2(0, 0), vec2(0, -4), vec2(5, 3)))
  for at in [place, vec2(2, 150), vec2(318, 198), vec2(196, 34)] {
    var world = World.new(1)
    world.heap_snow(at, 10)
    hold_rake(edit world, at + aim, 2, frame_rate: frame_rate)
    expect world.snow.cells.all(cell => {
      cell.loose == 12 and 59 <= cell.packed <= 61 and cell.heaped == 0
    })
  }
}

test "each click lowers a bump by a fifth, and the fifth leaves nothing" {
  set_time_limit(2m)
  var world = hill_at("12:00")
  untouched = copy world.snow
  world.heap_snow(place, 2.25)
  built = peak(world)
  for left in reverse 1..5 {
    world.rake_snow(place, 0.4)
    expect (peak(world) - built * left / 5).abs() <= built / 10
  }

  world.rake_snow(place, 0.4)
  expect world.snow.heaped == 0 and is_as_level(world.snow, untouched)
}

// The most that the snow differs by, from any cell to the next across or down.
pub fn steepest_step(ground: Snow) -> Int {
  var most = 0
  for id, cell in ground.cells[..snow.cell_count - columns] {
    for next in [id + 1, id + columns] {
      most = max(most, (cell.units() - ground.cells[next].units()).abs())
    }
  }

  most
}

test "a bump sinks a little in each frame, and its trench fills as it does" {
  var world = World.new(1)
  world.heap_snow(place, 2.25)
  for _ in 0..120 {
    (was, depth) = (peak(world), extremes(world.snow).0)
    world.rake_snow(place, 1.0 / 60.0)
    expect min(was, 1) <= was - peak(world) <= 2 and extremes(world.snow).0 <= depth + 1
    if peak(world) > 80 { expect extremes(world.snow).0 >= 8 }
  }
}

test "a bump that's outside the ring stays, and one that's partly in it gets no cliff" {
  set_time_limit(2m)
  var world = World.new(1)
  world.heap_snow(place, 2.25)
  built = copy world.snow
  for k in 0..8 {
    var raked = copy world
    distance = F32(k) * 1.5 + 9
    hold_rake(edit raked, place + direction(F32(k) * F32(tau) / 8) * distance, 3, frame_rate: 10)
    expect steepest_step(raked.snow) <= steepest_step(built) + 3
    expect (raked.snow.heaped == built.heaped) == (distance > 17)
  }
}

test "a bump can be raked beside another, and built again" {
  set_time_limit(2m)
  var world = hill_at("12:00")
  other = vec2(215, 132)
  for at in [place, other] { world.heap_snow(at, 2.25) }
  built = copy world.snow
  hold_rake(edit world, place, 2)
  for id in cells_within(other, 12.5) {
    (was, now) = (built.cells[id], world.snow.cells[id])
    expect now.heaped == was.heaped and now.loose == was.loose
    expect (now.packed - was.packed).abs() <= 1
  }

  world.heap_snow(place, 2.25)
  expect (world.snow.heaped - built.heaped).abs() < built.heaped / 20
}

test "two seconds get rid of a bump that sleds have worn for days" {
  set_time_limit(10m)
  var world = hill_at("12:00"), untouched = copy world
  for at in crossings { world.heap_snow(at, 3) }
  for _ in 0..3 {
    run_for(edit world, 380)
    run_for(edit untouched, 380)
  }

  for at in crossings { hold_rake(edit world, at, 2) }
  expect world.snow.heaped == 0 and is_as_level(world.snow, untouched.snow)
}

test "on an untouched hill the rake changes nothing, wherever it's held" {
  set_time_limit(5m)
  world = hill_at(each("9:00", "13:00", "18:00", "2:40"))
  var raked = copy world
  for k in 0..40 * 25 {
    raked.rake_snow(vec2(F32(k % 40), F32(k / 40)) * 10 - 30, 0.4)
  }

  expect is_same_hill(raked, world)
}
