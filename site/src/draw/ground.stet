// The snow itself.
import shading {
  Rgb, Rgba, Vec2, Vec3, floor, fract, mix, noise, rgb, saturate, sin, smoothstep, sqrt, vec2,
}
import ../hill
import ./light { Light }
import ./sky
import ./snow_map { Patch }

// All that's known of the snow at a pixel. `marks` says how strongly runners (x) and boots (y) have
// marked it, and `lighting` has its lamplight and its shade.
pub data Spot { at: Vec2, patch: Patch, marks: Vec2, lighting: Rgba }

pub fn Spot.lamplight(self) -> Rgb { @lighting.rgb() / (@lighting.r * 0.5 + 1) }

pub fn color_of(spot: Spot, light: Light, blur: F32) -> Rgb {
  Spot { at, patch, marks, lighting } = spot
  shade = min(lighting.a, 1)
  exposure = exposure_of(slope_at(at) + patch.slope * 1.3, light) * (1 - shade * 0.85)
  lamplight = spot.lamplight()
  dents = rgb(0.4, 0.29, 0.15) * max(marks.x * 0.9, marks.y)
  fresh = (light.on(exposure) + lamplight) * (shading.white - dents)
    + light.palette.direct * (glitter(at, light, blur) * exposure)

  worn = fresh.mix(
    stairs(at, marks.y, exposure, light) + lamplight * 0.7,
    smoothstep(0.15, 0.8, patch.roughness),
  )
  sheen = noise(vec2(at.x * 0.05, at.y * 0.06 - light.seconds * 0.12) + patch.slope * 1.5)
  mirrored = light.ice
  icy = worn.mix(
    ice(mirrored, sheen, patch, marks.x, light) * (1 - shade * 0.35) + lamplight,
    smoothstep(0, 0.85, sqrt(patch.slickness) * 0.4 + patch.slickness * 0.7),
  )
  icy + mirrored * (patch.nearby_slickness * light.darkness * 0.14)
}

// Trodden snow is dull. On the slope, it's kicked into steps.
fn stairs(at: Vec2, print: F32, exposure: F32, light: Light) -> Rgb {
  steepness = smoothstep(0, 3, at.y - hill.brow(at.x)) * smoothstep(hill.foot, hill.foot - 12, at.y)
  across_step = fract(at.y / 1.9 + noise(at * 0.3) * 0.6)
  riser = smoothstep(0.5, 0.62, across_step) * smoothstep(1, 0.9, across_step) * steepness
  rgb(0.82, 0.75, 0.71) * light.on(exposure * (1 - riser * 0.7)) * (1 - print * 0.2 - riser * 0.12)
}

// Polished snow mirrors the sky, and bands of brighter light slide slowly along it.
fn ice(mirrored: Rgb, sheen: F32, patch: Patch, scratch: F32, light: Light) -> Rgb {
  gleam = smoothstep(0.5, 0.95, sheen) * smoothstep(0.4, 1, patch.slickness)
  body = mirrored.mix(light.palette.horizon, 0.22 - patch.slickness * 0.2)
  body * (0.4 + patch.slickness * 0.2 + scratch * 0.55)
    + (light.palette.horizon + body) * (gleam * (0.2 + scratch * 0.6))
}

// The slope that the light sees. The folds are softened, and the hill is rounded off at its sides.
fn slope_at(at: Vec2) -> Vec2 {
  below_brow = smoothstep(-9, 14, at.y - hill.brow(at.x))
  dome = hill.skyline(at.x - 1) - hill.skyline(at.x + 1)
  folds = hill.gradient(at, place => hill.folds(place)) * 0.55
  drifts = hill.gradient(at, place => wind_drifts(place))
  face = vec2(dome * 0.14, -0.3) * smoothstep(hill.foot + 10, hill.foot - 60, at.y)
  (folds + face) * below_brow + drifts
}

fn wind_drifts(at: Vec2) -> F32 {
  noise(vec2(at.x * 0.07 + at.y * 0.05, at.y * 0.22)) * 0.5 + noise(at * vec2(0.3, 0.8)) * 0.06
}

fn exposure_of(slope: Vec2, light: Light) -> F32 {
  normal = Vec3.of(slope * -1, 1).normalize_or_zero()
  smoothstep(0.02, 0.95, normal.dot(light.toward))
}

// Here and there, a crystal catches the light.
fn glitter(at: Vec2, light: Light, blur: F32) -> F32 {
  square = (at * 0.9).map(floor)
  luck = sky.scatter(square)
  from_crystal = (at - (square + 0.25 + vec2(luck * 53, luck * 97).map(shading.fract) * 0.5) / 0.9)
  flash = saturate(sin(light.seconds * 0.9 + luck * 900)).powi(12)
  smoothstep(0.06 + blur, 0, from_crystal.length()) * flash * smoothstep(0.8, 1, luck) * 2
}
