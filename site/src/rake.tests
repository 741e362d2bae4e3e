import math { tau }
import shading { direction, sin, vec2 }
import ./day
import ./draw/drifts { all_banks }
import ./surface
import ./world { World, crossings, is_same_hill, run_for, run_until }

const place: Vec2 = vec2(185, 132)

// The tool waits a moment before it starts, and letting go counts as a click.
pub fn hold_rake(edit world: World, at: Vec2, seconds: F32, frame_rate: F32 = 60) {
  for _ in 0..((seconds - 0.15) * frame_rate).to_int_clamped() {
    world.rake_snow(at, 1 / frame_rate)
  }

  world.rake_snow(at, 0.4)
}

pub fn hill_at(time: Str) -> World {
  var world = World.new(1)
  run_until(edit world, time)
  world
}

fn peak(world: World) -> Int { world.snow.cells.map(cell => cell.heaped).max() else 0 }

// How far the snow anywhere is from the hill's mean depth: the most below it, and the most above.
pub fn extremes(ground: Snow) -> (Int, Int) {
  mean = (ground.fallen + snow.cell_count / 2) / snow.cell_count
  depths = ground.cells.map(cell => cell.units() - mean)
  (-(depths.min() else 0), depths.max() else 0)
}

// Whether the snow is as level as it was, apart from the one unit that scattering may add or take.
pub fn is_as_level(now: Snow, was: Snow) -> Bool {
  extremes(now).0 <= extremes(was).0 + 1 and extremes(now).1 <= extremes(was).1 + 1
}

// Runs the world for some seconds, and counts the spills within some distance of a place.
pub fn spills_near(take world: World, at: Vec2, radius: F32, seconds: F32) -> Int {
  var spills = Set<(Size, Size)>()
  for _ in 0..day.ticks(seconds) {
    world.step()
    for child in world.crowd.children {
      if child.activity is :fallen(until) and (child.body.at - at).length() < radius {
        spills.add((child.number, until))
      }
    }
  }

  spills.size
}

test "two seconds leave no mound or trench, and sleds run as if the bump had never been built" {
  set_time_limit(5m)
  var world = hill_at("12:00")
  untouched = copy world.snow
  world.heap_snow(place, 2.25)
  expect spills_near(world, place, 25, 180) > 50

  hold_rake(edit world, place, 2)
  expect world.snow.heaped == 0 and is_as_level(world.snow, untouched)
  for id, cell in world.snow.cells {
    was = untouched.cells[id]
    expect (cell.polish, cell.tread) == (was.polish, was.tread)
    expect surface.slickness(cell) >= surface.slickness(was)
  }

  expect spills_near(world, place, 25, 180) <= 5
}

test "a bump on fresh snow leaves fresh snow, at any frame rate and with a poor aim" {
  set_time_limit(2m)
  (frame_rate, aim) = (each(F32(10), 60, 144), each(vec2(0, 0), vec2(0, -4), vec2(5, 3)))
  for at in [place, vec2(2, 150), vec2(318, 198), vec2(196, 34)] {
    var world = World.new(1)
    world.heap_snow(at, 10)
    hold_rake(edit world, at + aim, 2, frame_rate: frame_rate)
    expect world.snow.cells.all(cell => {
      cell.loose == 12 and 59 <= cell.packed <= 61 and cell.heaped == 0
    })
  }
}

test "each click does a fifth of the work, and the fifth leaves nothing" {
  set_time_limit(2m)
  var world = hill_at("12:00")
  untouched = copy world.snow
  world.heap_snow(place, 2.25)
  var held = copy world
  for _ in 0..4 {
    world.rake_snow(place, 0.4)
    for _ in 0..4 { held.rake_snow(place, 0.1) }
    expect peak(world) > 0 and (peak(world) - peak(held)).abs() <= 3
  }

  world.rake_snow(place, 0.4)
  expect world.snow.heaped == 0 and is_as_level(world.snow, untouched)
}

fn step(ground: Snow, from: CellId, to: CellId) -> Int {
  (ground.cells[from].units() - ground.cells[to].units()).abs()
}

// The most that the snow differs by, from any cell to the next across or down.
pub fn steepest_step(ground: Snow) -> Int {
  var most = 0
  for id in 0..snow.cell_count - columns {
    most = max(most, max(step(ground, id, id + 1), step(ground, id, id + columns)))
  }

  most
}

test "a bump sinks a little in each frame, and its trench fills as it does" {
  var world = World.new(1)
  world.heap_snow(place, 2.25)
  for _ in 0..120 {
    (was, depth) = (peak(world), extremes(world.snow).0)
    world.rake_snow(place, 1.0 / 60.0)
    expect 0 <= was - peak(world) <= 2 and extremes(world.snow).0 <= depth + 1
    if peak(world) > 80 { expect extremes(world.snow).0 >= 8 }
  }

  expect peak(world) == 0
}

test "a bump that's outside the ring stays, and one that's partly in it gets no cliff" {
  set_time_limit(2m)
  var world = World.new(1)
  world.heap_snow(place, 2.25)
  built = copy world.snow
  for k in 0..8 {
    var raked = copy world
    distance = F32(k) * 1.5 + 9
    hold_rake(edit raked, place + direction(F32(k) * F32(tau) / 8) * distance, 3, frame_rate: 10)
    expect steepest_step(raked.snow) <= steepest_step(built) + 3
    expect (raked.snow == built) == (distance > 17)
  }
}

test "a bump can be raked beside another, and built again" {
  set_time_limit(2m)
  var world = hill_at("12:00")
  other = vec2(215, 132)
  for at in [place, other] { world.heap_snow(at, 2.25) }
  built = copy world.snow
  hold_rake(edit world, place, 2)
  for id in cells_within(other, 12.5) {
    (was, now) = (built.cells[id], world.snow.cells[id])
    expect now.heaped == was.heaped and now.loose == was.loose
    expect (now.packed - was.packed).abs() <= 1
  }

  world.heap_snow(place, 2.25)
  expect (world.snow.heaped - built.heaped).abs() < built.heaped / 20
}

test "two seconds get rid of a bump that sleds have worn for days" {
  set_time_limit(10m)
  var world = hill_at("12:00"), untouched = copy world
  for at in crossings { world.heap_snow(at, 3) }
  for _ in 0..3 {
    run_for(edit world, 380)
    run_for(edit untouched, 380)
  }

  for at in crossings { hold_rake(edit world, at, 2) }
  expect world.snow.heaped == 0 and is_as_level(world.snow, untouched.snow)
  expect_no_work(untouched)
}

fn expect_no_work(world: World) {
  var raked = copy world
  for k in 0..20 * 13 {
    raked.rake_snow(vec2(F32(k % 20), F32(k / 20)) * 20 - 30, 0.4)
  }

  expect is_same_hill(raked, world)
}

test "on an untouched hill the rake changes nothing, wherever it's held" {
  set_time_limit(5m)
  var world = World.new(1)
  for time in ["9:00", "13:00", "18:00", "2:40"] {
    run_until(edit world, time)
    expect_no_work(world)
  }
}

// Sends flurries two seconds apart, and waits for the last to end. The wind carries them along, so
// this returns the middle of their drift.
pub fn build_drift(edit world: World, at: Vec2, flurries: Size) -> Vec2 {
  for _ in 0..flurries {
    world.send_flurry(at)
    run_for(edit world, 2)
  }

  run_for(edit world, 5.1)
  at + vec2(4.5, 0.5)
}

fn shows_no_drift(ground: Snow) -> Bool { all_banks(ground).all(bank => bank == Vec2.zero()) }

type Drag = held | once_across | zigzag | spiral

// Where the ring is, from a drift's middle, at each of ten seconds.
fn Drag.offset(self, time: F32) -> Vec2 {
  match self {
    :held => Vec2.zero()
    :once_across => vec2(time * 7 - 35, 0)
    :zigzag => vec2(sin(time * 4) * 30, time * 5 - 25)
    :spiral => direction(time * 5) * (30 - time * 3)
  }
}

test "ten seconds get rid of a drift of twelve flurries, and sleds no longer spill there" {
  set_time_limit(10m)
  var world = hill_at("12:00")
  untouched = copy world.snow
  middle = build_drift(edit world, vec2(117.5, 130), 12)
  expect extremes(world.snow).1 > 250 and spills_near(world, middle, 35, 60) > 25

  for drag in Drag.all {
    var raked = copy world
    for frame in 0..300 {
      raked.rake_snow(middle + drag.offset(F32(frame) / 30), 1.0 / 30.0)
    }

    expect shows_no_drift(raked.snow) and is_as_level(raked.snow, untouched)

    // Sleds that were on the drift have to come down first.
    run_for(edit raked, 4)
    expect spills_near(raked, middle, 35, 60) <= 1
  }
}

test "a drift that the ring isn't on stays, and one that's joined to it only loses the join" {
  set_time_limit(2m)
  var world = World.new(1)
  (first, joined) =
    (build_drift(edit world, vec2(60, 178), 6), build_drift(edit world, vec2(103, 178), 6))
  apart = build_drift(edit world, vec2(170, 178), 6)
  built = copy world
  hold_rake(edit world, apart - vec2(0, 35), 2, frame_rate: 10)
  expect is_same_hill(world, built)

  hold_rake(edit world, first, 5, frame_rate: 10)
  join = height_at((first + joined) / 2, built.snow)
  expect 30 < join < height_at(joined, built.snow) / 2 and height_at(first, world.snow) < 2
  expect (height_at(joined, built.snow) - height_at(joined, world.snow) - join).abs() < 15
  expect (height_at(apart, built.snow) - height_at(apart, world.snow)).abs() < 1
}

// The mean height above the level, of the snow that's close to a place.
fn height_at(at: Vec2, ground: Snow) -> F32 {
  cells = cells_within(at, 6)
  F32(cells.sum(id => ground.cells[id].units())) / F32(cells.size) - relief.level_of(ground)
}

test "wherever a drift is raked, and for however long, no bank shows more than it did" {
  set_time_limit(5m)
  var world = World.new(1), dice = Dice.new(1)
  middle = build_drift(edit world, vec2(200, 178), each(1, 12))
  banks = all_banks(world.snow)
  plainest = banks.map(bank => bank.length()).max() else 0
  for _ in 0..20 {
    var raked = copy world
    hold_rake(edit raked, middle + dice.offset(28), dice.between(0, 3), frame_rate: 10)
    for square, bank in all_banks(raked.snow) {
      // The crest, where the two banks' shading cancels out, shifts away from the ring.
      at = (vec2(F32(square % relief.columns), F32(square / relief.columns)) + 0.5) * 4
      most = if (at - middle).length() < 14 { plainest } else { banks[square].length() + 0.05 }
      expect bank.length() <= most
    }
  }
}

test "a bump on a drift goes in two seconds, and one that's outside the ring rides the drift down" {
  set_time_limit(2m)
  var world = World.new(1)
  middle = build_drift(edit world, vec2(200, 178), 12)
  (on_bank, other) = (middle + vec2(17, 0), middle - vec2(8, 0))
  world.heap_snow(other, 2.25)
  kept = world.snow.cells.map(cell => cell.heaped)
  world.heap_snow(on_bank, 10)
  expect peak(world) > 140

  hold_rake(edit world, on_bank, 2)
  expect world.snow.cells.map(cell => cell.heaped) == kept
}

test "dragging the ring over a pile of bumps fills a trench that was dug to the ground" {
  set_time_limit(2m)
  var world = World.new(1)
  for at in shovel.ringed(place) { world.heap_snow(at, 1) }
  expect extremes(world.snow).0 == 72
  for frame in 0..600 {
    world.rake_snow(place + Drag.spiral.offset(F32(frame % 300) / 30), 1.0 / 30.0)
  }

  expect world.snow.heaped == 0 and shows_no_drift(world.snow)

  // A sliver may stay that's as narrow as a rut, and no deeper than those of a week-old hill.
  expect extremes(world.snow).0 <= 9 and extremes(world.snow).1 <= 3
}

test "however bumps and drifts are half raked, no mound, cliff or hollow is added" {
  set_time_limit(10m)
  var world = World.new(1), dice = Dice.new(each(1, 2, 3))
  for _ in 0..3 {
    _ = build_drift(edit world, place + dice.offset(40), 1 + dice.below(8))
  }

  for _ in 0..8 {
    world.heap_snow(place + dice.offset(50), dice.between(0.4, 3))
  }

  run_for(edit world, 20)

  for speed in List.filled(20, F32(0)) + List.filled(20, F32(1.5)) {
    var raked = copy world
    (from, drag) = (place + dice.offset(55), dice.offset(speed))
    for frame in 0..1 + dice.below(40) { raked.rake_snow(from + drag * F32(frame), 1.0 / 30.0) }

    expect strays(world.snow, raked.snow) == [] and new_cliffs(world.snow, raked.snow) == []
  }
}

// The cells that have gone away from the level, or past it, by more than their part in what's
// scattered.
fn strays(was: Snow, now: Snow) -> List<CellId> {
  (level, risen) = (was.cells[0].units(), now.cells[0].units())
  var found = List<CellId>()
  for id, cell in now.cells {
    (low, high) = (min(was.cells[id].units(), level), max(was.cells[id].units(), level))
    if not low - 2 <= cell.units() <= high + risen - level + 2 { found.push(id) }
  }

  found
}

// The cells whose step to the next has grown, and beyond a trench's wall or a bump's side. A bump
// is measured by itself, since the lumps of a drift that it stands on can hide some of its slope.
fn new_cliffs(was: Snow, now: Snow) -> List<CellId> {
  var found = List<CellId>()
  for id in 0..snow.cell_count - columns {
    for next in [id + 1, id + columns] {
      is_cliff = if was.cells[id].heaped + was.cells[next].heaped == 0 {
        step(now, id, next) > max(step(was, id, next), 10) + 4
      } else {
        heaped_step(now, id, next) > max(heaped_step(was, id, next), 30) + 2
      }

      if is_cliff { found.push(id) }
    }
  }

  found
}

fn heaped_step(ground: Snow, from: CellId, to: CellId) -> Int {
  (ground.cells[from].heaped - ground.cells[to].heaped).abs()
}
