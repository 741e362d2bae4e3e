// How the things that stand around the hill look. Places are measured from where each one meets the
// snow.
import shading { Quad, Rgb, Vec2, fract, noise, rgb, saturate, sin, smoothstep, vec2 }
import ./ink { Ink, box, cone, disk, oval, stroke }

const snowy = rgb(0.95, 0.97, 1)
const timber = rgb(0.2, 0.085, 0.035)
const firelight = rgb(2.6, 1.3, 0.35)

// The quad around something that has this width and height.
pub fn quad(foot: Vec2, width: F32, height: F32) -> Quad {
  Quad {
    center: foot - vec2(0, height / 2 - 0.5),
    across: vec2(width / 2 + 0.5, 0),
    down: vec2(0, height / 2 + 1),
  }
}

// A pine is four tiers of boughs, each with snow lying on it.
pub fn paint_pine(edit ink: Ink, at: Vec2, height: F32, seconds: F32) {
  swayed = at + vec2(sin(seconds * 0.8 + height * 9) * at.y * at.y / height * 0.012, 0)
  ragged = noise(vec2(swayed.x * 13 / height + height * 30, swayed.y * 4 / height)) - 0.5
  side = smoothstep(-0.1, 0.1, swayed.x / height + ragged * 0.1)
  needles = rgb(0.035, 0.16, 0.11).mix(rgb(0.012, 0.06, 0.075), side)
  ink.fill(box(at, vec2(0, height * -0.07), vec2(0.035, 0.08) * height), timber * 0.6)
  for k in 0..4 {
    tip = vec2(0, height * (-0.52 - F32(k) * 0.16))
    (tall, spread) = (height * (0.42 - F32(k) * 0.05), 0.7 - F32(k) * 0.075)
    boughs = cone(swayed, tip, tall + ragged * height * 0.06, spread)
    ink.fill(boughs, needles)
    hem = swayed.y - tip.y - tall * (0.62 + ragged * 0.5)
    ink.fill(max(boughs, hem), snowy.mix(rgb(0.5, 0.62, 0.88), side))
  }
}

// The flag at a start is green while the way is clear, and red while it's blocked.
pub fn paint_flag(edit ink: Ink, at: Vec2, is_blocked: Bool, seconds: F32) {
  ink.fill(stroke(at, Vec2.zero(), vec2(0, -4.6), 0.1), timber)
  ripple = sin(at.x * 2.6 - seconds * 5) * at.x * 0.1
  cloth = cone(vec2(at.y + 3.9 + ripple, -at.x), vec2(0, -2.3), 2.3, 0.32)
  color = if is_blocked { rgb(0.85, 0.03, 0.04) } else { rgb(0.02, 0.55, 0.12) }
  ink.fill(cloth, color)
  ink.shine(cloth, color * 0.2)
}

pub fn paint_lamp(edit ink: Ink, at: Vec2, darkness: F32) {
  ink.fill(stroke(at, Vec2.zero(), vec2(0, -6.4), 0.13), rgb(0.02, 0.025, 0.04))
  glass = box(at, vec2(0, -6.9), vec2(0.42, 0.55))
  ink.fill(glass, rgb(0.8, 0.7, 0.45))
  ink.shine(glass, firelight * (darkness * 1.5))
  ink.fill(cone(at, vec2(0, -8.1), 0.75, 1), rgb(0.02, 0.025, 0.04))
}

pub fn paint_stand(edit ink: Ink, at: Vec2, darkness: F32, seconds: F32) {
  ink.fill(box(at, vec2(0, -3.4), vec2(5, 3.4)), timber * (1.3 + saturate(sin(at.x * 5.5)) * 0.5))
  hatch = box(at, vec2(0, -4.4), vec2(4.2, 1.7))
  ink.fill(hatch, rgb(0.3, 0.12, 0.03))
  ink.shine(hatch, firelight * (0.14 + darkness * 0.25))

  // The keeper stands behind the counter, beside an urn.
  keeper = vec2(sin(seconds * 0.7) * 1.1 - 1, -3.2)
  ink.fill(oval(at, keeper, vec2(0.85, 1)), rgb(0.85, 0.82, 0.75))
  ink.fill(disk(at, keeper - vec2(0, 1.4), 0.55), rgb(0.7, 0.38, 0.22))
  ink.fill(stroke(at, vec2(2.7, -3), vec2(2.7, -4), 0.7), rgb(0.6, 0.2, 0.06))
  ink.fill(box(at, vec2(0, -2.35), vec2(5.4, 0.38)), rgb(0.6, 0.36, 0.16))

  paint_awning(edit ink, at, darkness)
  paint_sign(edit ink, at, seconds)
}

fn paint_awning(edit ink: Ink, at: Vec2, darkness: F32) {
  stripe = at.x / (1.25 + (at.y + 6) * 0.1)
  scallop = (fract(stripe) - 0.5).powi(2) * 2
  awning = max(cone(at, vec2(0, -18), 12.4 - scallop, 0.52), -8.6 - at.y)
  cloth = if fract(stripe / 2) < 0.5 { rgb(0.8, 0.03, 0.04) } else { rgb(0.95, 0.9, 0.8) }
  ink.fill(awning, cloth)
  ink.shine(awning, cloth * firelight * (darkness * 0.14))
  ink.fill(stroke(at, vec2(-4.7, -8.7), vec2(4.7, -8.7), 0.5), snowy)
}

// The sign is a steaming mug.
fn paint_sign(edit ink: Ink, at: Vec2, seconds: F32) {
  china = rgb(0.85, 0.08, 0.07)
  ink.fill(disk(at, vec2(1.35, -10.5), 0.62).abs() - 0.17, china)
  ink.fill(box(at, vec2(0, -10.4), vec2(0.9, 0.9)) - 0.3, china)
  ink.fill(oval(at, vec2(0, -11.55), vec2(1.05, 0.3)), timber)
  for k in 0..2 {
    x = F32(k) - 0.5 + sin(at.y * 2.4 + seconds * 3 + F32(k)) * 0.22
    ink.fill(stroke(at, vec2(x, -12.3), vec2(x, -14), 0.13), rgb(0.62, 0.6, 0.62))
  }
}
