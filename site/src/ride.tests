import ./mind { run_count }
import ./runs
import ./shovel

// No run comes near the stand here.
const far_stand: Vec2 = vec2(12, 92)

data Finished { ride: Ride, end: Vec2, outcome: Outcome }

fn ride_from(start: Body, ride: Ride, edit ground: Snow, seed: u32) -> Finished {
  var body = start, so_far = ride, dice = Dice.new(seed)
  loop {
    outcome = so_far.slide(edit body, :toboggan, far_stand, edit ground, edit dice)
    if outcome != :sliding { return Finished { ride: so_far, end: body.at, outcome } }
  }
}

fn ride_down(run: RunId, edit ground: Snow, seed: u32) -> Finished {
  ride_from(Body { at: runs.start(run) }, Ride { run }, edit ground, seed)
}

test "every run reaches the meadow on fresh snow, and stops short of the edge" {
  for run in 0..run_count {
    // Each has snow of its own, since a sled skips a little as it crosses another's rut.
    var ground = Snow.new(12, 60)
    finished = ride_down(run, edit ground, u32(run))
    expect finished.outcome == :stopped and finished.ride.air_seconds == 0
    expect hill.foot - 15 < finished.end.y < hill.height - 5
  }
}

test "riding a run polishes it, which makes it faster and more frightening" {
  var ground = Snow.new(12, 60)
  first = ride_down(12, edit ground, 1).ride
  for _ in 0..40 { _ = ride_down(12, edit ground, 1) }

  last = ride_down(12, edit ground, 1).ride
  expect last.top_speed > first.top_speed + 1.5
  expect last.impression(false).fright > first.impression(false).fright + 10
}

test "a groove beside a sled draws it in" {
  var plain = Snow.new(0, 60), grooved = Snow.new(0, 60)
  for y in 0..snow.rows { grooved.polish(y * snow.columns + 101, 1000) }

  body = Body { at: vec2(100.3, 190), velocity: vec2(0, 10) }
  expect pull(body, :toboggan, plain).x == 0
  expect pull(body, :toboggan, grooved).x > pull(body, :saucer, grooved).x > 1
}

test "a bump throws a sled into the air" {
  var ground = Snow.new(0, 60)
  for x in 0..snow.columns {
    for y in 0..4 {
      for _ in 0..y * 22 { ground.fall((110 + y) * snow.columns + x) }
      ground.pack((110 + y) * snow.columns + x, 99)
    }
  }

  expect ride_down(12, edit ground, 1).ride.air_seconds > 0.4
}

test "a spill is more frightening and less fun than the same ride without one" {
  ride = Ride { run: 0, seconds: 10, top_speed: 15, distance: 100 }
  expect ride.impression(false) == Impression { fright: 28, fun: 45 }
  expect ride.impression(true) == Impression { fright: 53, fun: 15, is_spill: true }
}

test "a rider swerves around something that's straight ahead" {
  var body = Body { at: vec2(100, 100), velocity: vec2(0, 15) }, nearest: F32 = 99
  for _ in 0..90 {
    swerve(edit body, vec2(100, 130), 8)
    body.advance()
    nearest = min(nearest, (body.at - vec2(100, 130)).length())
  }

  expect nearest > 7
}

test "a month of snowy nights and busy days leaves no run with banks like a bump's" {
  set_time_limit(5m)
  var ground = Snow.new(12, 60)
  run = each(0, 7, 12, 19)
  for night in 0..30 {
    for seed in 0..100 { _ = ride_down(run, edit ground, u32(night * 100 + seed)) }
    for cell in 0..snow.cell_count * 6 { ground.fall(cell % snow.cell_count) }
  }

  // One click of the shovel heaps about 45 units.
  level = ground.fallen / snow.cell_count
  expect (ground.cells.map(cell => cell.units() - level).max() else 0) < 25
}

test "however long sleds wear at a bump, no mound is drawn where the snow lies low" {
  set_time_limit(5m)
  var ground = Snow.new(12, 60), dice = Dice.new(1)
  run = each(0, 7, 12, 19)
  for below in [F32(15), 35] {
    shovel.heap(runs.start(run) + vec2(0, below), each(F32(0.4), 3), edit ground, edit dice)
  }

  built = copy ground
  for seed in 0..3000 { _ = ride_down(run, edit ground, u32(seed)) }

  // A cell that counts toward a mound has risen by as much as its count has, less the 12 units of
  // powder that were there to be plowed off.
  for id, cell in ground.cells {
    if cell.heaped <= 15 { continue }
    was = built.cells[id]
    expect cell.units() - was.units() + 12 >= cell.heaped - was.heaped
  }
}

test "boot prints don't spill a sled that's flying over them" {
  var ground = Snow.new(0, 60), dice = Dice.new(1)
  for cell in 0..snow.cell_count { ground.roughen(cell, 1000) }

  for _ in 0..500 {
    var body = Body { at: vec2(100, 120), velocity: vec2(0, 20) }
    var ride = Ride { run: 7, altitude: 5, air: 3, seconds: 5 }
    expect ride.slide(edit body, :toboggan, far_stand, edit ground, edit dice) == :sliding
  }
}

test "a sled goes on through the stand if it's in the air, or if the stand was dropped on it" {
  var ground = Snow.new(0, 60), dice = Dice.new(1)
  (y, air) = each((F32(113.5), F32(6)), (115, 0))
  var body = Body { at: vec2(120, y), velocity: vec2(0, 20) }
  var ride = Ride { run: 7, altitude: 1.8 + air, air, seconds: 5 }
  while body.at.y < 121 {
    expect ride.slide(edit body, :toboggan, vec2(120, 120), edit ground, edit dice) == :sliding
  }
}
