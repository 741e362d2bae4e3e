// Everything behind the hill: the sky, the sun and moon, and the far mountains and woods.
import shading { Rgb, Vec2, abs, exp, floor, fract, noise, rgb, sin, smoothstep, vec2 }
import ./light { Light }

// `blur` is the width of a pixel, over which edges are smoothed.
pub fn color_at(at: Vec2, light: Light, blur: F32) -> Rgb {
  var color = open_sky(at, light, blur)
  for range in 0..2 { color = with_mountains(color, at, F32(range), light, blur) }

  with_woods(color, at, light, blur)
}

fn haze(at: Vec2, light: Light) -> Rgb {
  near_sun = exp(-((at - light.sun) * vec2(0.6, 1.3)).length() / 70)
  lowness = exp(-max(80 - at.y, 0) / 30) * (0.65 + near_sun * 0.6) + near_sun * 0.3
  light.palette.zenith.mix(light.palette.horizon, min(lowness, 1.1))
}

fn open_sky(at: Vec2, light: Light, blur: F32) -> Rgb {
  from_sun = (at - light.sun).length()
  sun = rgb(1.5, 1.1, 0.6) * (smoothstep(5 + blur, 5, from_sun) + exp(-from_sun / 7) * 0.6)
  clear = haze(at, light) + sun + night_sky(at, light, blur) * light.darkness.powi(3)

  drift = vec2(at.x * 0.014 + light.seconds * 0.006, at.y * 0.085)
  puffs = noise(drift) * 0.62 + noise(drift * 2.7) * 0.26 + noise(drift * 7.3) * 0.12
  cloud = light.on(0.7).mix(light.palette.horizon, 0.45)
  clear.mix(cloud, smoothstep(0.55, 0.8, puffs) * 0.75)
}

fn night_sky(at: Vec2, light: Light, blur: F32) -> Rgb {
  square = (at / 5).map(floor)
  luck = scatter(square)
  from_star = (at - (square + vec2(0.2 + fract(luck * 37) * 0.6, 0.2 + fract(luck * 91) * 0.6)) * 5)
  twinkle = 0.7 + sin(light.seconds * 2 + luck * 400) * 0.3
  star = smoothstep(0.16 + blur, 0, from_star.length()) * luck.powi(7) * twinkle * 1.6

  from_moon = (at - light.moon).length()
  crescent = smoothstep(3.6 + blur, 3.6, from_moon)
    * smoothstep(3.1, 3.1 + blur, (at - light.moon - vec2(1.6, -0.7)).length())
  rgb(0.9, 0.92, 1) * (star * smoothstep(75, 35, at.y) + crescent + exp(-from_moon / 7) * 0.06)
}

// A number from 0 to 1 that's the same all over one square of a grid.
pub fn scatter(square: Vec2) -> F32 {
  shading.random(
    square.x.to_int_clamped(-9999, 9999) + square.y.to_int_clamped(-9999, 9999) * 20_011
  )
}

// Range 0 is the farther one.
fn with_mountains(behind: Rgb, at: Vec2, range: F32, light: Light, blur: F32) -> Rgb {
  along = at.x * (0.021 + range * 0.008) + range * 17.3
  top = 52 + range * 15 + crags(along, range) * (27 - range * 9)
  depth = at.y - top

  // The faces that lean toward the light are brighter, and their edges wander down the mountain.
  wander = along + (noise(vec2(at.y * 0.3, at.x * 0.02)) - 0.5) * depth * 0.022
  facing = (crags(wander + 0.03, range) - crags(wander - 0.03, range)) * light.toward.x
  rock = light.on(smoothstep(-0.015, 0.02, facing) * 0.9) * (0.86 - range * 0.1)
  misty = rock.mix(haze(at, light), 0.42 - range * 0.14 + smoothstep(0, 22, depth) * 0.42)
  behind.mix(misty, smoothstep(0, blur, depth))
}

fn crags(along: F32, seed: F32) -> F32 {
  abs(fract(along + noise(vec2(along * 1.3, seed)) * 0.6) - 0.5) * 1.1
    + noise(vec2(along * 0.7, seed + 5)) * 0.4
    + noise(vec2(along * 7, seed)) * 0.08
    - 0.25
}

fn with_woods(behind: Rgb, at: Vec2, light: Light, blur: F32) -> Rgb {
  tree = floor(at.x / 1.7)
  tip = 76 + noise(vec2(at.x * 0.03, 3)) * 6 + scatter(vec2(tree, 0)) * 1.8
  top = tip + abs(fract(at.x / 1.7) - 0.5) * 5
  woods = (rgb(0.1, 0.2, 0.24) * light.on(0.4)).mix(haze(at, light), 0.2)
  behind.mix(woods, smoothstep(0, blur * 2, at.y - top))
}
