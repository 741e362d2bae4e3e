import ../child { Body, Sled }
import ../mind { Belief, Mind }
import ../runs

test "a child who is tumbling after a spill leaves no boot prints" {
  child = Child {
    number: 0,
    sled: Sled { owner: 0, kind: :toboggan },
    mind: Mind.new(50, _ => Belief { fright: 10, fun: 50 }),
    body: Body { at: vec2(100, 120), velocity: vec2(0, 15), paces: 40.1 },
    home_time: 9999,
    activity: :fallen(9999),
  }

  expect mark_of(child) is none
}

test "whatever children are doing, a boot print is only drawn where one has just taken a step" {
  set_time_limit(3m)
  var world = World.new(1), prints = 0, tumbles = 0
  for run in 0..20 { world.heap_snow(runs.start(run) + vec2(0, 30), 1) }

  for _ in 0..day.ticks(30) {
    paces = Map.of(world.crowd.children, child => (child.number, child.body.paces))
    world.step()
    for child in world.crowd.children {
      if child.activity is :fallen(_) { tumbles += 1 }
      if mark_of(child) is some(mark) and mark.is_boot {
        expect child.body.paces > (paces.get(child.number) else 0)
        prints += 1
      }
    }
  }

  expect prints > 10_000 and tumbles > 100
}
