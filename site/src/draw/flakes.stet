// Snow in the air: flurries and their clouds, the night's snowfall, and the spray behind sleds.
// None of it has any state, since the time alone says where each flake is.
import math { tau }
import shading {
  Camera2d, Quad, Rgba, Vec2, direction, fract, mix, random, rgb, saturate, sin, smoothstep, vec2,
}
import ../child { Child }
import ../weather { Flurry, flurry_radius }
import ../world { World }
import ./light { Light, develop }

// A flurry's cloud hangs this far above the snow that it falls on.
pub const cloud_height: F32 = 30

// `gloom` is how gray it is. `softness` is the share of its radius over which its edge fades.
pub data Flake { at: Vec2, radius: F32, opacity: F32, gloom: F32 = 0, softness: F32 = 0.5 }

pub fn gather(world: World, ahead: F32, light: Light, camera: Camera2d) -> List<Flake> {
  var flakes = List<Flake>()
  for child in world.crowd.children { add_spray(edit flakes, child, ahead, light.seconds) }
  for flurry in world.weather.flurries { add_flurry(edit flakes, flurry, flurry.age + ahead) }
  for flurry in world.weather.flurries { add_cloud(edit flakes, flurry, flurry.age + ahead) }

  add_snowfall(edit flakes, weather.snowfall(world.hour()), light.seconds, camera)
  flakes
}

// A fast sled throws up a tail of snow, and a spill throws up a burst of it.
fn add_spray(edit flakes: List<Flake>, child: Child, ahead: F32, seconds: F32) {
  (body, is_fallen) = (child.body, child.activity is :fallen(_))
  amount = match child.activity {
    :riding(ride) if not ride.is_airborne() => saturate((body.velocity.length() - 11) / 6)
    :fallen(_) => saturate(body.velocity.length() / 2)
    else => return
  }

  for k in 0..(amount * 7).to_int_clamped() {
    age = fract(seconds * 2.6 + F32(k) * 0.618)
    scatter =
      direction(random(child.number + k) * F32(tau)) * (age * (if is_fallen { 4 } else { 1.2 }))
    at = body.at + body.velocity * (ahead - age * 0.22) - body.heading * 1.2 + scatter
    flakes.push(Flake {
      at: at - vec2(0, age * 0.7),
      radius: 0.3 + age * 0.5,
      opacity: (1 - age) * 0.8,
    })
  }
}

fn add_flurry(edit flakes: List<Flake>, flurry: Flurry, age: F32) {
  for k in 0..(flurry.strength() * 420).to_int_clamped() {
    landing = direction(random(k * 3) * F32(tau)) * (random(k * 3 + 1).sqrt() * flurry_radius * 0.9)
    fallen = fract(age * mix(0.45, 0.75, random(k * 3 + 2)) + random(k + 9000))
    under_cloud = vec2(landing.x * 0.8, landing.y * 0.15 - cloud_height)
    flakes.push(Flake {
      at: flurry.at + under_cloud.mix(landing, fallen) + vec2(sin(age * 2.5 + F32(k)), 0),
      radius: mix(0.25, 0.55, random(k + 5000)),
      opacity: smoothstep(1, 0.9, fallen),
    })
  }
}

// The darker puffs go first and lower down, which gives the cloud an underside.
fn add_cloud(edit flakes: List<Flake>, flurry: Flurry, age: F32) {
  for k in 0..27 {
    (across, layer) = (F32(k % 9) / 4 - 1, F32(k / 9))
    fullness = 1 - across * across * 0.55
    offset = vec2(
      across * (16 - layer * 2.5),
      -cloud_height - layer * 2.4 * fullness + sin(age + F32(k)) * 0.5,
    )
    flakes.push(Flake {
      at: flurry.at + offset,
      radius: (4 + random(k) * 2.6) * fullness * mix(0.6, 1, flurry.strength()),
      opacity: flurry.strength() * 0.9,
      gloom: 0.85 - layer * 0.33,
      softness: 0.25,
    })
  }
}

fn add_snowfall(edit flakes: List<Flake>, strength: F32, seconds: F32, camera: Camera2d) {
  for k in 0..(strength * 2200).to_int_clamped() {
    nearness = random(k * 3).powi(3)
    drift =
      vec2(0.02, 0.08) * (seconds * (1 + nearness * 2)) + vec2(sin(seconds + F32(k)) * 0.004, 0)
    uv = (vec2(random(k * 3 + 1), random(k * 3 + 2)) + drift).map(fract)
    radius = camera.size.y * mix(0.0012, 0.004, nearness)
    flakes.push(Flake { at: camera.top_left + uv * camera.size, radius, opacity: 0.8 })
  }
}

pub fn Flake.quad(self) -> Quad { Quad.square(@at, @radius) }

pub fn Flake.color_at(self, uv: Vec2, light: Light) -> Rgba {
  tint = shading.white.mix(rgb(0.25, 0.3, 0.45), saturate(@gloom * (0.7 + uv.y * 0.5)))
  coverage = smoothstep(1, 1 - @softness, (uv * 2 - 1).length())
  develop(tint * (light.on(1) + 0.3)).with_alpha(coverage * @opacity)
}
