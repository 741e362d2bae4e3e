// The light at each hour. Everything is colored by it, which makes the parts look like one place.
import shading { Rgb, Vec2, Vec3, rgb, saturate, smoothstep, srgb, tanh, vec2, vec3 }

// `direct` comes from the sun or the moon, and `ambient` from the whole sky. Polished snow reflects
// `blue_ice` when `gilding` is 0, and `gold_ice` when it's 1.
pub data Palette {
  direct: Rgb,
  ambient: Rgb,
  zenith: Rgb,
  horizon: Rgb,
  blue_ice: Rgb,
  gold_ice: Rgb,
  gilding: F32,
}

pub Palette is vector

const dawn = Palette {
  direct: rgb(0.66, 0.4, 0.18),
  ambient: rgb(0.3, 0.4, 0.66),
  zenith: srgb(0x6f8fd0),
  horizon: srgb(0xffd2b0),
  blue_ice: rgb(0.2, 0.52, 1.15),
  gold_ice: rgb(1.45, 0.72, 0.22),
  gilding: 0,
}

const noon = Palette {
  direct: rgb(0.6, 0.47, 0.24),
  ambient: rgb(0.33, 0.46, 0.72),
  zenith: srgb(0x4f9be6),
  horizon: srgb(0xcfe8fa),
  blue_ice: rgb(0.13, 0.58, 1.2),
  gold_ice: rgb(1.45, 0.72, 0.22),
  gilding: 0,
}

const sunset = Palette {
  direct: rgb(0.42, 0.2, 0.1),
  ambient: rgb(0.11, 0.15, 0.36),
  zenith: srgb(0x4f5aa8),
  horizon: srgb(0xffb070),
  blue_ice: rgb(0.13, 0.58, 1.2),
  gold_ice: rgb(1.45, 0.72, 0.22),
  gilding: 1,
}

const dusk = Palette {
  direct: rgb(0.09, 0.06, 0.1),
  ambient: rgb(0.04, 0.06, 0.18),
  zenith: srgb(0x1f2562),
  horizon: srgb(0xe8767c),
  blue_ice: rgb(0.15, 0.55, 1),
  gold_ice: rgb(1.25, 0.55, 0.22),
  gilding: 1,
}

const night = Palette {
  direct: rgb(0.05, 0.08, 0.13),
  ambient: rgb(0.02, 0.035, 0.1),
  zenith: srgb(0x070c26),
  horizon: srgb(0x24376a),
  blue_ice: rgb(0.22, 0.62, 0.85),
  gold_ice: rgb(1.25, 0.55, 0.22),
  gilding: 0,
}

const palettes: [(F32, Palette); _] = [
  (8, dawn),
  (10, noon),
  (14, noon),
  (16.3, sunset),
  (17.5, dusk),
  (19.2, night),
  (29, night),
  (32, dawn),
]

// `sun` and `moon` are places in the sky. `toward` points from the snow to whichever is lighting
// it, and `shadow` is where the top of something one unit tall casts its shadow. `darkness` runs
// from 0 to 1, and `seconds` is for whatever flickers or drifts. All polished snow reflects `ice`.
pub data Light {
  palette: Palette,
  ice: Rgb,
  sun: Vec2,
  moon: Vec2,
  toward: Vec3,
  shadow: Vec2,
  darkness: F32,
  seconds: F32,
}

pub fn Light.new(hour: F32, seconds: F32) -> Light {
  // The sun comes up from behind the summit, and sets over the low shoulder. So the light is always
  // from the left, which keeps the folds of the hill in relief.
  progress = ((if hour > 26 { hour - 24 } else { hour }) - 12.2) / 4.7
  lowness = min(progress * progress, 1)
  moonrise = (hour - 17) / 15
  palette = palette_at(hour)
  Light {
    palette,
    ice: ice_of(palette),
    sun: vec2(118 - progress * 72, 8 + progress * progress * 60),
    moon: vec2(150 - moonrise * 110, 24 - moonrise * (1 - moonrise) * 40),
    toward: vec3(-0.8, -0.1, 0.72 - lowness * 0.24).normalize_or_zero(),
    shadow: vec2(0.9, 0.42) * (0.75 + lowness * 0.65),
    darkness: smoothstep(15.6, 17.8, hour) * smoothstep(32, 29.5, hour),
    seconds,
  }
}

fn palette_at(hour: F32) -> Palette {
  next = (palettes.find_where(((from, _)) => from > hour) else palettes.size - 1).clamp(1, 7)
  ((from, earlier), (to, later)) = (palettes[next - 1], palettes[next])
  earlier + (later - earlier) * smoothstep(from, to, hour)
}

// Blue and gold would mix to gray, so the way from one to the other bends through a pale sea green.
// On the other side of gray is rose, which glows hot pink against the dark.
fn ice_of(palette: Palette) -> Rgb {
  (green, share) = (rgb(0.2, 1.4, 0.48), palette.gilding)
  palette.blue_ice.mix(green, share).mix(green.mix(palette.gold_ice, share), share)
}

// The light on a surface that gets this share of the direct light.
pub fn Light.on(self, exposure: F32) -> Rgb { @palette.ambient + @palette.direct * exposure }

// Leaves most colors as they are, and lets the brightest fade gently to white.
pub fn develop(color: Rgb) -> Rgb {
  color.map(amount => min(amount, 0.75) + tanh(saturate((amount - 0.75) / 2) * 8) * 0.25)
}

test "the light never jumps, even from one day to the next" {
  for step in 0..2400 {
    (now, next) = (8 + F32(step) / 100, 8 + F32((step + 1) % 2400) / 100)
    (a, b) = (Light.new(now, 0), Light.new(next, 0))
    expect (a.on(1).r - b.on(1).r).abs() < 0.02 and (a.shadow - b.shadow).length() < 0.05
  }
}
