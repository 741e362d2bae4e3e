// The snow itself.
import shading { Rgb, Vec2, Vec3, exp, floor, noise, saturate, sin, smoothstep, vec2 }
import ../hill
import ./light { Light }
import ./sky

pub fn color_at(at: Vec2, light: Light, blur: F32) -> Rgb {
  exposure = exposure_of(slope_at(at), light)
  light.on(exposure) + light.palette.direct * (glitter(at, light, blur) * exposure)
}

// The slope that the light sees. The folds are softened, and the hill is rounded off at its sides.
fn slope_at(at: Vec2) -> Vec2 {
  below_brow = smoothstep(-9, 14, at.y - hill.brow(at.x))
  dome = hill.skyline(at.x - 1) - hill.skyline(at.x + 1)
  folds = hill.gradient(at, place => hill.folds(place)) * 0.55
  drifts = hill.gradient(at, place => wind_drifts(place))
  face = vec2(dome * 0.14, -0.3) * smoothstep(hill.foot + 10, hill.foot - 60, at.y)
  (folds + face) * below_brow + drifts
}

fn wind_drifts(at: Vec2) -> F32 {
  noise(vec2(at.x * 0.07 + at.y * 0.05, at.y * 0.22)) * 0.5 + noise(at * vec2(0.3, 0.8)) * 0.06
}

fn exposure_of(slope: Vec2, light: Light) -> F32 {
  normal = Vec3.of(slope * -1, 1).normalize_or_zero()
  smoothstep(0.08, 0.86, normal.dot(light.toward))
}

// Here and there, a crystal catches the light.
fn glitter(at: Vec2, light: Light, blur: F32) -> F32 {
  square = (at * 0.9).map(floor)
  luck = sky.scatter(square)
  from_crystal = (at - (square + 0.25 + vec2(luck * 53, luck * 97).map(shading.fract) * 0.5) / 0.9)
  flash = saturate(sin(light.seconds * 0.9 + luck * 900)).powi(12)
  smoothstep(0.06 + blur, 0, from_crystal.length()) * flash * smoothstep(0.8, 1, luck) * 2
}
