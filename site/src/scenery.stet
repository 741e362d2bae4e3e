// Where the trees and the lamps stand.
import shading { Vec2, noise, random, vec2 }
import ./hill
import ./paths

pub data Pine { at: Vec2, height: F32 }

// A few pines grow on the ridges, where walkers have to go around them.
pub const lone_pines: [Pine; _] = [
  Pine { at: vec2(87, 112), height: 13 },
  Pine { at: vec2(83, 117), height: 9 },
  Pine { at: vec2(161, 82), height: 14 },
  Pine { at: vec2(166, 87), height: 10 },
  Pine { at: vec2(157, 128), height: 11 },
  Pine { at: vec2(233, 76), height: 12 },
  Pine { at: vec2(238, 118), height: 14 },
  Pine { at: vec2(233, 123), height: 9.5 },
]

// The woods close in on both sides of the hill, and carry on past it for a wide window.
pub fn woods() -> List<Pine> {
  var pines = List<Pine>()
  for k in 0..760 {
    beyond = random(k * 3).pow(1.25) * 130 - 9
    x = if k % 2 == 0 { -beyond } else { hill.width + beyond }
    at = vec2(x, shading.mix(hill.skyline(x) + 0.5, hill.height + 14, random(k * 3 + 1)))
    is_in_lane = paths.gates.any(gate => (at.x - gate.x).abs() < 16 and -4 < at.y - gate.y < 15)
    if is_in_lane or noise(at * 0.06) < 0.3 { continue }
    pines.push(Pine { at, height: 7 + random(k * 3 + 2) * 7 + at.y * 0.025 })
  }

  pines
}

// There's a lamp at the top of each ridge, and a row of them across the meadow.
pub fn lamps() -> List<Vec2> {
  var found = List<Vec2>()
  for ridge in 0..=hill.bowl_count {
    x = hill.bowl_center(0) + (F32(ridge) - 0.5) * hill.bowl_width
    found.push(vec2(x, hill.skyline(x) + 1.5))
    found.push(vec2(x + 9, 186))
  }

  found
}

test "the woods stay off the runs and out of the sky" {
  expect woods().size > 300
  expect woods()
    .all(pine => not 10 < pine.at.x < hill.width - 10 and pine.at.y > hill.skyline(pine.at.x))
}
