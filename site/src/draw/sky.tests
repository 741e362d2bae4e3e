import ../hill

// A pixel is this wide when the whole hill is in view.
const pixel: F32 = 0.25

fn glow(color: Rgb) -> F32 { (color.r + color.g + color.b) / 3 }

// The places in a stretch of sky, to the right of the sun and the moon, that are much brighter than
// the sky on either side of them.
pub fn stars(light: Light) -> List<Vec2> {
  List
    .filled_by(480 * 80, k => (vec2(F32(k % 480), F32(k / 480)) + 0.5) * pixel + vec2(170, 4))
    .filter(at => [F32(-1), 1].all(side => {
      glow(color_at(at, light, pixel)) > glow(color_at(at + vec2(side, 0), light, pixel)) + 0.2
    }))
}

test "the night sky is dark and has stars, and the day's has none" {
  (noon, midnight) = (Light.new(12, 0), Light.new(24, 0))
  expect glow(color_at(vec2(200, 5), midnight, pixel))
    < 0.1
    < glow(color_at(vec2(200, 5), noon, pixel)) / 3
  expect 10 < stars(midnight).size < 200
  expect stars(noon).is_empty()
}

test "the moon is a crescent that's up all night, and it doesn't show by day" {
  for hour in [F32(12), 19, 24, 29] {
    light = Light.new(hour, 0)
    lit = glow(color_at(light.moon + vec2(-2.6, 1), light, pixel))
    hollow = glow(color_at(light.moon + vec2(1.6, -0.7), light, pixel))
    expect (lit > hollow + 0.3) == (hour > 12)
    if hour > 12 { expect 5 < light.moon.y < hill.skyline(light.moon.x) - 5 }
  }
}
