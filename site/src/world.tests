import ./child { Child }
import ./runs
import ./surface

pub fn run_for(edit world: World, seconds: F32) {
  for _ in 0..day.ticks(seconds) { world.step() }
}

// The cells of the hill's face, without the top and the meadow, where everyone mills about.
fn face_cells(world: World) -> List<snow.Cell> {
  var found = List<snow.Cell>()
  for id, cell in world.snow.cells {
    at = hill.center_of(id)
    if hill.brow(at.x) + 5 < at.y < hill.foot - 25 { found.push(cell) }
  }

  found
}

test "by dusk thousands have come, and the grooves and stairways they wore are separate" {
  set_time_limit(5m)
  var world = World.new(1)
  run_for(edit world, 250)
  expect day.clock(world.tick) == "17:20" and world.crowd.arrived > 2000

  // The grooves have outlasted everyone who was here in the first minute.
  expect world.crowd.children.all(child => child.number > 800)

  face = face_cells(world)
  grooves = face.filter(cell => surface.slickness(cell) > 0.5)
  stairs = face.filter(cell => surface.roughness(cell) > 0.5)
  expect face.size / 20 < grooves.size < face.size / 3
  expect face.size / 40 < stairs.size < face.size / 6
  expect grooves.count(cell => cell.tread > 200) < grooves.size / 100

  // Bolder children are found on the summit's runs, and more careful ones on the shoulder's.
  expect mean_nerve(world, 2) > mean_nerve(world, 0) + 15

  run_for(edit world, 95)
  expect world.crowd.children.is_empty() and world.crowd.gone_home == world.crowd.arrived
}

fn mean_nerve(world: World, bowl: hill.BowlId) -> Int {
  there = world.crowd.children.filter(child => child.mind.choice.map(run => runs.bowl(run)) == bowl)
  there.sum(child => child.mind.nerve) / there.size
}

test "children who wait leave in the order that they joined the line" {
  set_time_limit(2m)
  var world = World.new(2), departures = 0
  for _ in 0..day.ticks(12) {
    before = world.crowd.children.filter(child => child.activity is :queueing(_))
    world.step()
    for child in world.crowd.children {
      :riding(ride) = child.activity else continue
      if ride.seconds > 0 { continue }
      line = before.filter(other => other.mind.choice == ride.run)
      expect line.min_by(other => waiting_since(other))?.number == child.number
      departures += 1
    }
  }

  expect departures > 60
}

fn waiting_since(child: Child) -> Size {
  :queueing(since) = child.activity else panic("this child isn't in a line")
  since
}

test "children learn about runs that they've never ridden" {
  set_time_limit(2m)
  var world = World.new(3)
  run_for(edit world, 20)
  onlookers = world.crowd.children.filter(child => child.rides == 0 and child.number < 400)
  expect onlookers.count(child => child.mind.beliefs.any(belief => belief.rides_seen > 0)) > 200
}
