import shading { Camera2d }
import ./child { Child }
import ./draw/figures
import ./runs
import ./surface

pub fn run_for(edit world: World, seconds: F32) {
  for _ in 0..day.ticks(seconds) { world.step() }
}

pub fn run_until(edit world: World, time: Str) {
  while day.clock(world.tick) != time { world.step() }
}

// The revision counts each frame in which the shovel is held, even one that takes no time. A test's
// browser has a few of those, which its twin doesn't.
pub fn is_same_hill(a: World, b: World) -> Bool { World { ..a, revision: b.revision } == b }

// The hill's face is without the top and the meadow, where everyone mills about.
fn is_on_face(cell: snow.CellId) -> Bool {
  at = hill.center_of(cell)
  hill.brow(at.x) + 5 < at.y < hill.foot - 25
}

fn face_cells(world: World) -> List<snow.Cell> {
  var found = List<snow.Cell>()
  for id, cell in world.snow.cells {
    if is_on_face(id) { found.push(cell) }
  }

  found
}

test "by dusk thousands have come, and the grooves and stairways they wore are separate" {
  set_time_limit(5m)
  var world = World.new(1)
  run_for(edit world, 250)
  expect day.clock(world.tick) == "17:20" and world.crowd.arrived > 2000

  // The grooves have outlasted those who cut them, apart from a few who lingered over cocoa.
  expect world.crowd.children.count(child => child.number < early_birds) <= early_birds / 100

  face = face_cells(world)
  grooves = face.filter(cell => surface.slickness(cell) > 0.5)
  stairs = face.filter(cell => surface.roughness(cell) > 0.5)
  expect face.size / 20 < grooves.size < face.size / 3
  expect face.size / 40 < stairs.size < face.size / 6
  expect grooves.count(cell => cell.tread > 200) < grooves.size / 100

  // Bolder children are found on the summit's runs, and more careful ones on the shoulder's.
  expect mean_nerve(world, 2) > mean_nerve(world, 0) + 15

  run_for(edit world, 95)
  expect world.crowd.children.is_empty() and world.crowd.gone_home == world.crowd.arrived
}

fn mean_nerve(world: World, bowl: hill.BowlId) -> Int {
  there = world.crowd.children.filter(child => child.mind.choice.map(run => runs.bowl(run)) == bowl)
  there.sum(child => child.mind.nerve) / there.size
}

test "an untouched hill has from 5,000 to 5,800 rides on each of its first two days" {
  set_time_limit(5m)
  var world = World.new(1)
  for _ in 0..2 {
    before = world.history.rides()
    run_until(edit world, "17:20")
    face = face_cells(world)
    grooves = face.filter(cell => surface.slickness(cell) > 0.5)
    expect grooves.size > face.size / 20
      and grooves.count(cell => cell.tread > 200) < grooves.size / 100
    expect face.count(cell => surface.roughness(cell) > 0.5) > face.size / 40

    run_until(edit world, "8:00")
    expect 5000 <= world.history.rides() - before <= 5800
  }
}

// The number of whoever has waited longest in each line.
fn heads_of_lines(world: World) -> List<Size?> {
  var heads = List<(Size, Size)?>.filled(run_count, none)
  for child in world.crowd.children {
    if child.activity is :queueing(since) and child.mind.choice is some(run) {
      if heads[run] is some((earliest, _)) and earliest <= since { continue }
      heads[run] = (since, child.number)
    }
  }

  heads.map(head => head?.1)
}

// Someone else who is in a patch that reaches so far across and down from a place. This is measured
// afresh, and not by the rule that the starts go by.
fn anyone_ahead(world: World, number: Size, from: Vec2, reach: Vec2) -> read Child? {
  world.crowd.children.first_where(other => {
    gap = other.body.at - from
    other.number != number and gap.x.abs() < reach.x and 0 <= gap.y < reach.y
  })
}

// Whether the stand's floor covers any of a patch like that one. This is measured afresh too.
fn stand_ahead(world: World, from: Vec2, reach: Vec2) -> Bool {
  gap = world.stand() - from
  gap.x.abs() < reach.x + 5 and 0 <= gap.y < reach.y + 6
}

// What has happened at a start. A wait is a tick in which someone was ready and didn't go.
data Traffic { departures: Int = 0, waits: Int = 0, waits_for_sippers: Int = 0 }

// Runs the world, and checks at each tick who goes and who waits.
fn watch_starts(edit world: World, seconds: F32) -> List<Traffic> {
  var traffic = List.filled(run_count, Traffic {})
  for _ in 0..day.ticks(seconds) {
    heads = heads_of_lines(world)
    world.step()
    for child in world.crowd.children {
      if child.activity is :riding(ride) and ride.seconds == 0 {
        expect heads[ride.run] == child.number
        expect child.mind.beliefs[ride.run].fright <= child.mind.nerve
        expect anyone_ahead(world, child.number, child.body.at, vec2(2.5, 5)) is none
        expect not stand_ahead(world, child.body.at, vec2(2.5, 5))
        traffic[ride.run].departures += 1
      }

      // Nobody waits for nothing.
      run = child.mind.choice else continue
      if heads[run] == child.number and child.is_ready_for(run) {
        (from, reach) = (runs.start(run) - vec2(0, 0.5), vec2(3.5, 6.5))
        blocker = anyone_ahead(world, child.number, from, reach)
        expect blocker is not none or stand_ahead(world, from, reach)
        traffic[run].waits += 1
        if blocker?.activity is some(:sipping(..)) { traffic[run].waits_for_sippers += 1 }
      }
    }
  }

  traffic
}

test "children leave in the order that they joined the line, and never into someone's back" {
  set_time_limit(2m)
  var world = World.new(2)
  expect watch_starts(edit world, 12).sum(start => start.departures) > 60
}

test "with the stand behind a start or a bump on it, its line waits its turn and still moves" {
  set_time_limit(5m)
  var world = World.new(2)
  (cocoa, on_bump, above_bump) = (2, 7, 12)
  world.move_stand(runs.start(cocoa) - vec2(0, each(F32(1), 5)))
  world.heap_snow(runs.start(on_bump), 3)
  world.heap_snow(runs.start(above_bump) + vec2(0, 5), 3)

  traffic = watch_starts(edit world, 345)
  for (run, least) in [(cocoa, 40), (on_bump, 100), (above_bump, 100)] {
    expect traffic[run].departures > least and traffic[run].waits > 500
  }

  expect traffic[cocoa].waits_for_sippers > 100
  expect world.crowd.children.is_empty()
}

test "a bump closes no start, and its flag is green whenever nobody is in the way" {
  set_time_limit(2m)
  var world = World.new(1), rides = 0
  run_until(edit world, "11:20")
  world.heap_snow(vec2(195, 45), 2)
  (dragon, whole_hill) = (12, Camera2d { top_left: Vec2.zero(), size: vec2(320, 200) })
  for _ in 0..day.ticks(60) {
    rides += departures(edit world, dragon, tick_seconds)
    flag =
      figures.gather(world, [], 0, whole_hill).first_where(figure => figure.at == runs.flag(dragon))
    is_taken = world.crowd.children.any(child => runs.is_in_the_way(dragon, child.body.at))
    expect flag?.shape is some(:flag(is_red)) and is_red == is_taken
  }

  expect rides > 5
}

// The number of rides that begin on a run in so many seconds.
fn departures(edit world: World, run: mind.RunId, seconds: F32) -> Int {
  watch_starts(edit world, seconds)[run].departures
}

test "nobody pushes off while the cocoa stand is on their start, and they do once it's moved" {
  set_time_limit(5m)
  var world = World.new(1)
  expect departures(edit world, 7, 20) > 5

  world.move_stand(runs.start(7) + vec2(0, each(F32(0), 2, 9)))
  expect departures(edit world, 7, 60) == 0

  // Those who dare another run have gone to it.
  expect Lines.of(world.crowd.children).length(7) < 5

  world.move_stand(first_stand)
  expect departures(edit world, 7, 60) > 5
}

test "when the stand closes the two mildest runs all day, everyone still goes home" {
  set_time_limit(5m)
  var world = World.new(2)
  world.move_stand(runs.start(0) + vec2(6, 3))
  traffic = watch_starts(edit world, 345)
  expect traffic[..2].all(start => start.departures == 0) and traffic[2].departures > 100

  // Some dared no other run, and so waited.
  expect traffic[0].waits + traffic[1].waits > 500
  expect world.crowd.children.is_empty()
}

test "those who dare only Duckling wait while the stand is on it, and ride it once that's moved" {
  set_time_limit(5m)
  (duckling, is_moved_back) = (2, each(false, true))
  var world = World.new(1)
  run_until(edit world, "11:20")
  world.move_stand(vec2(55, 86))

  // Watching the starts also checks that nobody sets off down a run that they don't dare.
  closed = watch_starts(edit world, 110)[duckling]
  expect day.clock(world.tick) == "15:00" and closed.departures == 0 and closed.waits > 500

  if is_moved_back { world.move_stand(first_stand) }
  later = departures(edit world, duckling, 165)
  expect if is_moved_back { later > 50 } else { later == 0 }
  expect world.crowd.children.is_empty()
}

test "wherever the stand is put along the starts, nobody pushes off into it or waits for nothing" {
  set_time_limit(5m)
  var world = World.new(3), dice = Dice.new(each(1, 2, 3))
  for _ in 0..60 {
    world.move_stand(runs.start(dice.below(run_count)) + vec2(0, 5) + dice.offset(11))
    expect watch_starts(edit world, 3).sum(start => start.departures) > 0
  }
}

test "children learn about runs that they've never ridden" {
  set_time_limit(2m)
  var world = World.new(3)
  run_for(edit world, 20)
  onlookers = world.crowd.children.filter(child => child.rides == 0 and child.number < 400)
  expect onlookers.count(child => child.mind.beliefs.any(belief => belief.rides_seen > 0)) > 200
}

test "a bump throws sleds into the air, spills some, and makes its runs look scarier" {
  set_time_limit(2m)
  var plain = World.new(4), bumpy = World.new(4), most_fallen = 0, most_flying = 0
  run_for(edit plain, 45)
  for tick in 0..day.ticks(45) {
    if tick < 60 { bumpy.heap_snow(vec2(199, 72), tick_seconds) }
    bumpy.step()
    most_fallen =
      max(most_fallen, bumpy.crowd.children.count(child => child.activity is :fallen(_)))
    most_flying = max(most_flying, bumpy.crowd.children.count(child => is_flying(child)))
  }

  expect most_flying >= 1 and most_fallen >= 1
  expect believed_fright(bumpy, 12) > believed_fright(plain, 12) + 5
}

fn is_flying(child: Child) -> Bool { child.activity is :riding(ride) and ride.air > 1 }

fn believed_fright(world: World, run: mind.RunId) -> Int {
  seen = world.crowd.children
    .map(child => child.mind.beliefs[run])
    .filter(belief => belief.rides_seen > 0)
  seen.sum(belief => belief.fright) / seen.size
}

test "children gather at the cocoa stand, and wear a path to it wherever it's moved" {
  set_time_limit(2m)
  var world = World.new(5)
  run_for(edit world, 40)
  expect sipping_near(world, first_stand) >= 5

  moved = vec2(232, 150)
  trodden_before = trodden_near(world, moved)
  world.move_stand(moved)
  run_for(edit world, 60)
  expect sipping_near(world, moved) >= 5 and sipping_near(world, first_stand) == 0
  expect trodden_near(world, moved) > trodden_before + 30
}

fn trodden_near(world: World, place: Vec2) -> Int {
  var count = 0
  for id, cell in world.snow.cells {
    if (hill.center_of(id) - place).length() < 15 and surface.roughness(cell) > 0.5 { count += 1 }
  }

  count
}

fn sipping_near(world: World, stand: Vec2) -> Int {
  world.crowd.children.count(
    child => child.activity is :sipping(..) and (child.body.at - stand).length() < 20
  )
}

test "the stand stays on the snow, wherever it's dropped" (x: i16, y: i16) {
  var moved = Paths.new(Snow.new(0, 0), first_stand)
  moved.move_stand(vec2(F32(x), F32(y)), Snow.new(0, 0))
  counter = paths.counter_of(moved.stand)
  expect hill.confine(moved.stand) == moved.stand and hill.confine(counter) == counter
}

test "a meddling viewer can't strand a child or lose any snow, and the next day begins" {
  set_time_limit(10m)
  var world = World.new(6), dice = Dice.new(7)
  for at in shovel.ringed(crossings[2]) { world.heap_snow(at, 1) }

  for _ in 0..300 {
    at = vec2(dice.between(-20, 340), dice.between(-20, 220))
    match dice.below(8) {
      0 => world.move_stand(at)
      1 | 2 => world.send_flurry(at)
      3 => world.heap_snow(runs.start(dice.below(run_count)), 2)
      else => world.heap_snow(at, 2)
    }

    run_for(edit world, 1)
    expect world.crowd.children.all(child => hill.confine(child.body.at) == child.body.at)
  }

  run_for(edit world, 49)
  expect world.crowd.children.is_empty()
  expect world.snow.cells.sum(cell => cell.units()) == world.snow.fallen > 72 * snow.cell_count
  expect shovel.percent_felt_as_drawn(world.snow) >= 95

  rides = world.history.rides()
  run_for(edit world, 70)
  expect day.number(world.tick) == 2 and world.history.rides() > rides + 100
}

// Four places where grooves cross by 13:00.
pub const crossings: List<Vec2> = [
  vec2(53.75, 105), vec2(117.5, 145), vec2(185, 132.5), vec2(262.5, 82.5),
]

test "sleds jump and spill at bumps on the crossings, and what's heaped wears as the snow does" {
  set_time_limit(15m)
  var world = World.new(each(1, 2, 4)), jumps = Set<Int>(), spills = Set<Int>()
  run_for(edit world, 120)
  for at in crossings { world.heap_snow(at, 3) }

  for _ in 0..day.ticks(135) {
    world.step()
    for child in world.crowd.children {
      bump = crossings.find_where(at => (child.body.at - at).length() < 16) else continue
      if is_flying(child) { jumps.add(bump) }
      if child.activity is :fallen(_) { spills.add(bump) }
    }
  }

  expect jumps.size == 4 and spills.size == 4

  // After another day's sleds, the picture would still show a bump just where the sleds feel one.
  run_for(edit world, 380)
  level = world.snow.fallen / snow.cell_count
  for id, cell in world.snow.cells {
    if cell.units() > level + 25 or cell.heaped > 15 {
      // Some of it lies in the ring that the shovel scraped, which is up to 25 units deep.
      expect -25 < cell.units() - level - cell.heaped < 15
      expect crossings.any(at => (hill.center_of(id) - at).length() < 10)
    }
  }

  expect crossings.all(at => world.snow.cells[hill.cell_at(at)].heaped > 60)
}

// The cells of the hill's face where one hill has a track and another has none.
fn only_on(hill_snow: Snow, other: Snow, finish: fn(snow.Cell) -> Int) -> List<Bool> {
  List.filled_by(snow.cell_count, id => {
    is_on_face(id) and finish(hill_snow.cells[id]) > 500 and finish(other.cells[id]) <= 500
  })
}

// The grooves and stairways that set one hill apart from another. The slope leads any crowd much
// the same way, so the tracks that two hills share say nothing of what's inherited.
data Signature { grooves: List<Bool>, stairways: List<Bool> }

fn signatures(hills: [World]) -> List<Signature> {
  List.filled_by(2, k => Signature {
    grooves: only_on(hills[k].snow, hills[1 - k].snow, cell => cell.polish),
    stairways: only_on(hills[k].snow, hills[1 - k].snow, cell => cell.tread),
  })
}

// The time that children spend on their own hill's tracks, as a percentage of the time that they
// spend where the other hill's would be. It's about 100 if nothing is inherited.
data Loyalty { riding: Int, climbing: Int }

// `hills` has each of the two hills by turns.
fn loyalty(take hills: List<World>, marks: [Signature], seconds: F32) -> Loyalty {
  var riding = [0, 0], climbing = [0, 0]
  for turn, edit world in hills {
    for _ in 0..day.ticks(seconds) {
      world.step()
      for child in world.crowd.children {
        cell = hill.cell_at(child.body.at)
        for whose, signature in marks {
          side = if whose == turn % 2 { 0 } else { 1 }
          if child.is_riding() and signature.grooves[cell] { riding[side] += 1 }
          if child.activity is :climbing and signature.stairways[cell] { climbing[side] += 1 }
        }
      }
    }
  }

  Loyalty { riding: riding[0] * 100 / riding[1], climbing: climbing[0] * 100 / climbing[1] }
}

fn with_snow(world: World, ground: Snow) -> World {
  World { ..world, snow: ground, paths: Paths.new(ground, first_stand) }
}

test "children follow the grooves and stairways of others, at dusk and after a night's snow" {
  set_time_limit(10m)
  var hills = [u32(1), 2].map(seed => World.new(seed))
  for edit world in hills { run_for(edit world, 250) }
  marks = signatures(hills)

  // The very same newcomers are put on each hill, so only the snow can tell them where to go.
  newcomers = World.new(9)
  at_dusk = loyalty(hills.map(world => with_snow(newcomers, world.snow)), marks, 30)
  expect at_dusk.riding > 300 and at_dusk.climbing > 200

  for edit world in hills { run_for(edit world, 100) }
  expect hills.all(world => day.clock(world.tick) == "8:00" and world.crowd.gone_home > 2000)
  next_day = loyalty(hills, marks, 90)
  expect next_day.riding > 135 and next_day.climbing > 200

  // Hills that forgot everything overnight wouldn't pass. A hill has only a few stairways, which
  // may fall on its old ones by luck, so this takes 24 such mornings on each.
  mornings = List.filled_by(48, turn => {
    World { ..with_snow(hills[turn % 2], Snow.new(7, 72)), dice: Dice.new(u32(turn)) }
  })

  forgotten = loyalty(mornings, marks, 90)
  expect forgotten.riding < 120 and forgotten.climbing < 120
}

// Runs the world for a day, and returns the percentage of its rides in which a sled left the snow.
fn percent_jumping(edit world: World) -> Int {
  var jumps = Set<(Size, Size)>()
  before = world.history.rides()
  for _ in 0..day.ticks_per_day {
    world.step()
    for child in world.crowd.children {
      if child.activity is :riding(ride) and ride.air_seconds > 0.1 {
        jumps.add((child.number, child.rides))
      }
    }
  }

  jumps.size * 100 / (world.history.rides() - before)
}

test "on a hill where nothing is built, few sleds jump, even after a week" {
  set_time_limit(10m)
  var world = World.new(1)
  percents = List.filled_by(7, _ => percent_jumping(edit world))
  expect percents.filter(percent => percent > 25) == []
}
