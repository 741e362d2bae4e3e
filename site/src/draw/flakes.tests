import ../child { Activity, Body, Sled }
import ../mind { Belief, Mind }
import ../ride { Ride }

const place: Vec2 = vec2(100, 100)

// A child who is heading straight down the hill.
pub fn child_moving(activity: Activity, speed: F32, number: Size = 0) -> Child {
  Child {
    number,
    sled: Sled { owner: number, kind: :toboggan },
    mind: Mind.new(50, _ => Belief { fright: 10, fun: 50 }),
    body: Body { at: place, velocity: vec2(0, speed) },
    home_time: 9999,
    activity,
  }
}

fn spray(activity: Activity, speed: F32, number: Size = 0, seconds: F32 = 0) -> List<Flake> {
  var flakes = List<Flake>()
  add_spray(edit flakes, child_moving(activity, speed, number: number), 0, seconds)
  flakes
}

const on_the_snow = Activity.riding(Ride { run: 0 })

test "a sled throws more spray the faster it goes, and none when it's slow or in the air" {
  expect 0 < spray(on_the_snow, 14).size < spray(on_the_snow, 18).size
  expect spray(on_the_snow, 10).is_empty()
  expect spray(:riding(Ride { run: 0, air: 1 }), 18).is_empty()
  expect spray(:climbing, 18).is_empty()
}

test "spray trails close behind its sled" (number: u16, tenths: u16) {
  for flake in spray(on_the_snow, 18, number: number, seconds: F32(tenths) / 10) {
    behind = place - flake.at
    expect 1 < behind.y < 8 and behind.x.abs() < 1.3 and flake.opacity > 0
  }
}

test "a spill throws a wider burst, which is over once the child lies still" {
  expect spray(:fallen(9), 3).any(flake => (flake.at.x - place.x).abs() > 1.5)
  expect spray(:fallen(9), 0).is_empty()
}

fn snowfall_at(hour: F32, seconds: F32, camera: Camera2d) -> List<Flake> {
  var flakes = List<Flake>()
  add_snowfall(edit flakes, weather.snowfall(hour), seconds, camera)
  flakes
}

test "at night, flakes drift down all over the view, and by day there are none" (seconds: u16) {
  camera = Camera2d { top_left: vec2(40, 60), size: vec2(160, 100) }
  expect [F32(8), 13, 21, 31.5].all(hour => snowfall_at(hour, F32(seconds), camera).is_empty())

  now = snowfall_at(26, F32(seconds), camera)
  for corner in [vec2(40, 60), vec2(120, 60), vec2(40, 110), vec2(120, 110)] {
    expect now.count(flake => 0 <= flake.at.x - corner.x < 80 and 0 <= flake.at.y - corner.y < 50)
      > 400
  }

  // A few have left the bottom, and come back at the top.
  later = snowfall_at(26, F32(seconds) + 0.25, camera)
  expect List.filled_by(now.size, k => later[k].at.y - now[k].at.y).count(drop => 1 < drop < 7)
    > now.size * 9 / 10
}
