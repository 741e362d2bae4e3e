// Tests of how long children stand in line, on a whole hill.
import shading { Vec2, vec2 }
import ./day
import ./dice { Dice }
import ./runs
import ./world { World, run_until }

const foxtrot: RunId = 7
const dragon: RunId = 12

fn dares_another_open_run(child: Child, run: RunId, stand: Vec2) -> Bool {
  for other in 0..run_count {
    if other != run and child.mind.dares(other) and not runs.is_under_stand(other, stand) {
      return true
    }
  }

  false
}

// How many ticks a child has been in one line, and for how many of the last they've dared another
// open run. These are counted afresh, and not read from the child.
data Stay { run: RunId, ticks: Int = 0, daring_ticks: Int = 0 }

type Stopwatch { stays: Map<Size, Stay> = Map() }

// Runs the world for a tick. Nobody who has dared another open run for the last 10 seconds may have
// been in one line for over 40.
fn Stopwatch.step(edit self, edit world: World) {
  world.step()
  before = replace(edit @stays, Map())
  for child in world.crowd.children {
    if child.activity is not :queueing(_) { continue }
    run = child.mind.choice else continue
    var stay = before.get(child.number) else Stay { run }
    stay.ticks += 1
    stay.daring_ticks = if dares_another_open_run(child, run, world.stand()) {
      stay.daring_ticks + 1
    } else {
      0
    }

    expect stay.ticks <= day.ticks(40) or stay.daring_ticks < day.ticks(10)
    @stays[child.number] = stay
  }
}

test "with the stand just behind a start, its slow line stays short and nobody is stuck in it" {
  set_time_limit(5m)
  (run, stand) = each((foxtrot, vec2(125, 57)), (dragon, vec2(195, 40)))
  var world = World.new(each(1, 2)), stopwatch = Stopwatch {}, lengths = List<Int>()
  run_until(edit world, "11:20")
  world.move_stand(stand)
  while world.hour() < 18 {
    stopwatch.step(edit world)
    if world.hour() >= 13 { lengths.push(Lines.of(world.crowd.children).length(run)) }
  }

  expect lengths.sum() < lengths.size * 10
}

test "wherever the stand is left among the starts, nobody who has somewhere else to go is stuck" {
  set_time_limit(5m)
  var world = World.new(3), dice = Dice.new(each(1, 2, 3, 4)), stopwatch = Stopwatch {}
  for _ in 0..4 {
    world.move_stand(runs.start(dice.below(run_count)) - vec2(0, 3) + dice.offset(6))
    for _ in 0..day.ticks(70) { stopwatch.step(edit world) }
  }
}
