// Tests of sleds that come at the cocoa stand.
import shading { vec2 }
import ./child { Child }
import ./day
import ./dice { Dice }
import ./world { World, run_until }

// The stand's floor is measured afresh here, and not by the rule that sleds go by.
pub fn is_inside(at: Vec2, stand: Vec2) -> Bool {
  stand.x - 5 < at.x < stand.x + 5 and stand.y - 6 < at.y < stand.y
}

// Whether a child's sled is on the snow, as they ride it or tumble off it.
fn is_sliding(child: Child) -> Bool {
  child.activity is :fallen(_) or (child.activity is :riding(ride) and not ride.is_airborne())
}

// Runs the world for a tick, in which no sled may enter the stand unless it's in the air
// throughout. Returns the number that spilled close to its walls.
fn watch_stand(edit world: World) -> Int {
  before = Map.of(
    world.crowd.children.filter(child => child.activity is :riding(_) | :fallen(_)),
    child => (child.number, child),
  )

  world.step()
  var spills = 0
  for now in world.crowd.children {
    was = before.get(now.number) else continue
    if is_inside(was.body.at, world.stand()) { continue }
    for tenth in 1..=10 {
      if is_inside(was.body.at.mix(now.body.at, F32(tenth) / 10), world.stand()) {
        expect not is_sliding(was) and not is_sliding(now)
      }
    }

    is_close = (now.body.at - world.stand() + vec2(0, 3)).length() < 7
    if is_close and was.is_riding() and now.activity is :fallen(_) { spills += 1 }
  }

  spills
}

test "with the stand on a run, no sled on the snow goes into it" {
  set_time_limit(5m)
  var world = World.new(1), spills = 0
  run_until(edit world, "11:20")
  for stand in [vec2(199, 64), vec2(52, 105), vec2(120, 120)] {
    var trial = copy world
    trial.move_stand(stand)
    while day.clock(trial.tick) != "18:30" { spills += watch_stand(edit trial) }
  }

  expect spills >= 3
}

test "wherever the stand is dropped among the sleds, and with bumps above it, it's solid" {
  set_time_limit(5m)
  var world = World.new(2), dice = Dice.new(each(1, 2, 3)), spills = 0
  run_until(edit world, "10:00")
  for _ in 0..60 {
    riders = world.crowd.children.filter(child => child.is_riding())
    body = riders[dice.below(riders.size)].body
    if dice.chance(0.3) { world.heap_snow(body.at, 1) }
    world.move_stand(body.at + body.heading * dice.between(0, 14) + vec2(0, 3) + dice.offset(4))
    for _ in 0..day.ticks(3) { spills += watch_stand(edit world) }
  }

  expect spills > 20
}

test "those who see a spill against the stand learn from it, as from any other" {
  set_time_limit(2m)
  var world = World.new(1), before = List<Child>()
  run_until(edit world, "11:20")
  world.move_stand(vec2(195, 57))
  loop {
    before = world.crowd.children
    if watch_stand(edit world) > 0 { break }
  }

  // The stand is just below Dragon, which now looks less fun.
  put_off = before.count(was => {
    index = world.crowd.find(was.number) else return false
    world.crowd.children[index].mind.beliefs[12].fun < was.mind.beliefs[12].fun - 10
  })

  expect put_off > 50
}
