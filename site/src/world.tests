import ./child { Child }
import ./runs
import ./surface

pub fn run_for(edit world: World, seconds: F32) {
  for _ in 0..day.ticks(seconds) { world.step() }
}

// The cells of the hill's face, without the top and the meadow, where everyone mills about.
fn face_cells(world: World) -> List<snow.Cell> {
  var found = List<snow.Cell>()
  for id, cell in world.snow.cells {
    at = hill.center_of(id)
    if hill.brow(at.x) + 5 < at.y < hill.foot - 25 { found.push(cell) }
  }

  found
}

test "by dusk thousands have come, and the grooves and stairways they wore are separate" {
  set_time_limit(5m)
  var world = World.new(1)
  run_for(edit world, 250)
  expect day.clock(world.tick) == "17:20" and world.crowd.arrived > 2000

  // The grooves have outlasted those who cut them, apart from a few who lingered over cocoa.
  expect world.crowd.children.count(child => child.number < early_birds) <= early_birds / 100

  face = face_cells(world)
  grooves = face.filter(cell => surface.slickness(cell) > 0.5)
  stairs = face.filter(cell => surface.roughness(cell) > 0.5)
  expect face.size / 20 < grooves.size < face.size / 3
  expect face.size / 40 < stairs.size < face.size / 6
  expect grooves.count(cell => cell.tread > 200) < grooves.size / 100

  // Bolder children are found on the summit's runs, and more careful ones on the shoulder's.
  expect mean_nerve(world, 2) > mean_nerve(world, 0) + 15

  run_for(edit world, 95)
  expect world.crowd.children.is_empty() and world.crowd.gone_home == world.crowd.arrived
}

fn mean_nerve(world: World, bowl: hill.BowlId) -> Int {
  there = world.crowd.children.filter(child => child.mind.choice.map(run => runs.bowl(run)) == bowl)
  there.sum(child => child.mind.nerve) / there.size
}

test "children leave in the order that they joined the line, and never into someone's back" {
  set_time_limit(2m)
  var world = World.new(2), departures = 0
  for _ in 0..day.ticks(12) {
    before = world.crowd.children.filter(child => child.activity is :queueing(_))
    world.step()
    for child in world.crowd.children {
      :riding(ride) = child.activity else continue
      if ride.seconds > 0 { continue }
      line = before.filter(other => other.mind.choice == ride.run)
      expect line.min_by(other => waiting_since(other))?.number == child.number
      expect child.mind.beliefs[ride.run].fright <= child.mind.nerve

      // This patch is measured from the rider, and not by the rule that the start goes by.
      for other in world.crowd.children {
        gap = other.body.at - child.body.at
        expect other.number == child.number or not (gap.x.abs() < 2.5 and 0 <= gap.y < 5)
      }

      departures += 1
    }
  }

  expect departures > 60
}

fn waiting_since(child: Child) -> Size {
  :queueing(since) = child.activity else panic("this child isn't in a line")
  since
}

test "children learn about runs that they've never ridden" {
  set_time_limit(2m)
  var world = World.new(3)
  run_for(edit world, 20)
  onlookers = world.crowd.children.filter(child => child.rides == 0 and child.number < 400)
  expect onlookers.count(child => child.mind.beliefs.any(belief => belief.rides_seen > 0)) > 200
}

test "a bump throws sleds into the air, spills some, and makes its runs look scarier" {
  set_time_limit(2m)
  var plain = World.new(4), bumpy = World.new(4), most_fallen = 0, most_flying = 0
  run_for(edit plain, 45)
  for tick in 0..day.ticks(45) {
    if tick < 60 { bumpy.heap_snow(vec2(199, 72), tick_seconds) }
    bumpy.step()
    most_fallen =
      max(most_fallen, bumpy.crowd.children.count(child => child.activity is :fallen(_)))
    most_flying = max(most_flying, bumpy.crowd.children.count(child => is_flying(child)))
  }

  expect most_flying >= 1 and most_fallen >= 1
  expect believed_fright(bumpy, 12) > believed_fright(plain, 12) + 5
}

fn is_flying(child: Child) -> Bool { child.activity is :riding(ride) and ride.air > 1 }

fn believed_fright(world: World, run: mind.RunId) -> Int {
  seen = world.crowd.children
    .map(child => child.mind.beliefs[run])
    .filter(belief => belief.rides_seen > 0)
  seen.sum(belief => belief.fright) / seen.size
}

test "children gather at the cocoa stand, and wear a path to it wherever it's moved" {
  set_time_limit(2m)
  var world = World.new(5)
  run_for(edit world, 40)
  expect sipping_near(world, first_stand) >= 5

  moved = vec2(232, 150)
  trodden_before = trodden_near(world, moved)
  world.move_stand(moved)
  run_for(edit world, 60)
  expect sipping_near(world, moved) >= 5 and sipping_near(world, first_stand) == 0
  expect trodden_near(world, moved) > trodden_before + 30
}

fn trodden_near(world: World, place: Vec2) -> Int {
  var count = 0
  for id, cell in world.snow.cells {
    if (hill.center_of(id) - place).length() < 15 and surface.roughness(cell) > 0.5 { count += 1 }
  }

  count
}

fn sipping_near(world: World, stand: Vec2) -> Int {
  world.crowd.children.count(
    child => child.activity is :sipping(..) and (child.body.at - stand).length() < 20
  )
}

test "the stand stays on the snow, wherever it's dropped" (x: i16, y: i16) {
  var moved = Paths.new(Snow.new(0, 0), first_stand)
  moved.move_stand(vec2(F32(x), F32(y)), Snow.new(0, 0))
  counter = paths.counter_of(moved.stand)
  expect hill.confine(moved.stand) == moved.stand and hill.confine(counter) == counter
}

test "a meddling viewer can't strand a child or lose any snow, and the next day begins" {
  set_time_limit(10m)
  var world = World.new(6), dice = Dice.new(7)
  for at in shovel.ringed(crossings[2]) { world.heap_snow(at, 1) }

  for _ in 0..300 {
    at = vec2(dice.between(-20, 340), dice.between(-20, 220))
    match dice.below(8) {
      0 => world.move_stand(at)
      1 | 2 => world.send_flurry(at)
      3 => world.heap_snow(runs.start(dice.below(run_count)), 2)
      else => world.heap_snow(at, 2)
    }

    run_for(edit world, 1)
    expect world.crowd.children.all(child => hill.confine(child.body.at) == child.body.at)
  }

  run_for(edit world, 49)
  expect world.crowd.children.is_empty()
  expect world.snow.cells.sum(cell => cell.units()) == world.snow.fallen > 72 * snow.cell_count
  expect shovel.percent_felt_as_drawn(world.snow) >= 95

  rides = world.history.rides()
  run_for(edit world, 70)
  expect day.number(world.tick) == 2 and world.history.rides() > rides + 100
}

// Four places where grooves cross by 13:00.
pub const crossings: List<Vec2> = [
  vec2(53.75, 105), vec2(117.5, 145), vec2(185, 132.5), vec2(262.5, 82.5),
]

test "sleds jump and spill at bumps on the crossings, and what's heaped wears as the snow does" {
  set_time_limit(15m)
  var world = World.new(1), jumps = Set<Int>(), spills = Set<Int>()
  run_for(edit world, 120)
  for at in crossings { world.heap_snow(at, 3) }

  for _ in 0..day.ticks(135) {
    world.step()
    for child in world.crowd.children {
      bump = crossings.find_where(at => (child.body.at - at).length() < 16) else continue
      if is_flying(child) { jumps.add(bump) }
      if child.activity is :fallen(_) { spills.add(bump) }
    }
  }

  expect jumps.size == 4 and spills.size == 4

  // After another day's sleds, the picture would still show a bump just where the sleds feel one.
  run_for(edit world, 380)
  level = world.snow.fallen / snow.cell_count
  for id, cell in world.snow.cells {
    if cell.units() > level + 25 or cell.heaped > 15 {
      // Some of it lies in the ring that the shovel scraped, which is up to 25 units deep.
      expect -25 < cell.units() - level - cell.heaped < 15
      expect crossings.any(at => (hill.center_of(id) - at).length() < 10)
    }
  }

  expect crossings.all(at => world.snow.cells[hill.cell_at(at)].heaped > 60)
}
