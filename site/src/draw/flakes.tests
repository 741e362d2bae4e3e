import ../child { Activity, Body, Sled }
import ../mind { Belief, Mind }
import ../ride { Ride }

const place: Vec2 = vec2(100, 100)

// A child who is heading straight down the hill.
pub fn child_moving(activity: Activity, speed: F32, number: Size = 0) -> Child {
  Child {
    number,
    sled: Sled { owner: number, kind: :toboggan },
    mind: Mind.new(50, _ => Belief { fright: 10, fun: 50 }),
    body: Body { at: place, velocity: vec2(0, speed) },
    home_time: 9999,
    activity,
  }
}

fn spray(activity: Activity, speed: F32, number: Size = 0, seconds: F32 = 0) -> List<Flake> {
  var flakes = List<Flake>()
  add_spray(edit flakes, child_moving(activity, speed, number: number), 0, seconds)
  flakes
}

const on_the_snow = Activity.riding(Ride { run: 0 })

test "a sled throws more spray the faster it goes, and none when it's slow or in the air" {
  expect 0 < spray(on_the_snow, 14).size < spray(on_the_snow, 18).size
  expect spray(on_the_snow, 10).is_empty()
  expect spray(:riding(Ride { run: 0, air: 1 }), 18).is_empty()
  expect spray(:climbing, 18).is_empty()
}

test "spray trails close behind its sled" (number: u16, tenths: u16) {
  for flake in spray(on_the_snow, 18, number: number, seconds: F32(tenths) / 10) {
    behind = place - flake.at
    expect 1 < behind.y < 8 and behind.x.abs() < 1.3 and flake.opacity > 0
  }
}

test "a spill throws a wider burst, which is over once the child lies still" {
  expect spray(:fallen(9), 3).any(flake => (flake.at.x - place.x).abs() > 1.5)
  expect spray(:fallen(9), 0).is_empty()
}
