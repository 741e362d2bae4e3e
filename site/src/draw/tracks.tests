import ../runs
import ./flakes { child_moving }

test "a child who is tumbling after a spill leaves no boot prints" {
  expect mark_of(child_moving(:climbing, 6)) is not none
  expect mark_of(child_moving(:fallen(9999), 15)) is none
}

test "whatever children are doing, a boot print is only drawn where one has just taken a step" {
  set_time_limit(3m)
  var world = World.new(1), prints = 0, tumbles = 0
  for run in 0..20 { world.heap_snow(runs.start(run) + vec2(0, 30), 1) }

  for _ in 0..day.ticks(30) {
    paces = Map.of(world.crowd.children, child => (child.number, child.body.paces))
    world.step()
    for child in world.crowd.children {
      if child.activity is :fallen(_) { tumbles += 1 }
      if mark_of(child) is some(mark) and mark.is_boot {
        expect child.body.paces > (paces.get(child.number) else 0)
        prints += 1
      }
    }
  }

  expect prints > 10_000 and tumbles > 100
}
