import shading { rgba }
import test_tabs { TestColor }
import ../viewing { brightness, chroma, difference, hue_gap, is_pink }
import ./light { Palette, develop }

// What the screen shows at a place, out of any shade or lamplight.
pub fn shown(at: Vec2, slickness: F32, roughness: F32, light: Light) -> TestColor {
  patch = Patch { slope: Vec2.zero(), slickness, roughness, nearby_slickness: slickness }
  spot = Spot { at, patch, marks: Vec2.zero(), lighting: rgba(0, 0, 0, 0) }
  color = develop(color_of(spot, light, 0.25)).to_srgb() * 255
  TestColor {
    r: color.r.to_int_clamped(),
    g: color.g.to_int_clamped(),
    b: color.b.to_int_clamped(),
  }
}

// Midway between blue and gold, the ice has a soft tint in place of a strong color.
pub fn is_turning(palette: Palette) -> Bool { 0.3 < palette.gilding < 0.75 }

// Places all over the hill's face, on sunny slopes and shaded ones.
const places: List<Vec2> =
  List.filled_by(120, k => vec2(30 + F32(k % 20) * 13, 95 + F32(k / 20) * 13))

test "ice has a clear color and shines at every minute, and is never the color of a stairway" {
  var dull = List<Text>()
  for minute in 8 * 60..32 * 60 {
    now = Light.new(F32(minute) / 60, F32(minute) / 2)
    is_clear = places.all(at => {
      ice = shown(at, 0.9, 0, now)
      chroma(ice) >= (if is_turning(now.palette) { 40 } else { 50 })
        and difference(ice, shown(at, 0, 1, now)) >= 30
    })

    levels = places.map(at => brightness(shown(at, 0.9, 0, now))).sorted()
    if not is_clear or levels[levels.size - 1] < levels[levels.size / 2] + 8 {
      dull.push("{minute / 60 % 24}:{(minute % 60).zero_pad(2)}")
    }
  }

  expect dull.join(" ") == ""
}

test "at every minute the ice is much one color, which isn't pink and is close to the last" {
  var blotchy = List<Text>(), last = shown(places[0], 0.9, 0, Light.new(8, 240))
  for minute in 8 * 60..32 * 60 {
    now = Light.new(F32(minute) / 60, F32(minute) / 2)
    colors = places.map(at => shown(at, 0.9, 0, now))
    is_even = colors.all(ice => hue_gap(ice, colors[0]) <= 15.0 and not is_pink(ice))
    if not is_even or hue_gap(replace(edit last, colors[0]), colors[0]) > 7.0 {
      blotchy.push("{minute / 60 % 24}:{(minute % 60).zero_pad(2)}")
    }
  }

  expect blotchy.join(" ") == ""
}

test "the ice is all blue at noon, and all gold at dusk" {
  for at in places {
    (noon, dusk) = (shown(at, 0.9, 0, Light.new(12, 0)), shown(at, 0.9, 0, Light.new(17.5, 0)))
    expect noon.b > noon.g > noon.r and dusk.r > dusk.g > dusk.b
  }
}
