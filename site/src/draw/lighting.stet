// The shadows and the pools of lamplight that lie on the snow. They're added up in one texture,
// which has the lamplight as its color and the shade as its alpha.
import shading { Quad, Rgb, Rgba, Vec2, black, rgb, smoothstep, vec2 }
import ../weather { Flurry }
import ./figures { Figure }
import ./kid { Kid }
import ./light { Light }

const lantern = rgb(1, 0.55, 0.13)

// A shadow narrows toward its tip by `taper`, from 0 to 1. A pool is round, and has no shade.
pub data Splash { quad: Quad, light: Rgb = black, shade: F32 = 0, taper: F32 = 0 }

pub fn gather(figures: [Figure], flurries: [Flurry], light: Light) -> List<Splash> {
  var splashes = List<Splash>()
  for figure in figures {
    match figure.shape {
      :kid(kid) => add_kid(edit splashes, figure, kid, light)
      :pine(height) => splashes.push(shadow(figure.at, height, height * 0.42, 1, light))
      :flag(_) => splashes.push(shadow(figure.at, 4.5, 0.3, 0, light))
      :lamp => {
        splashes.push(shadow(figure.at, 8, 0.3, 0, light))
        splashes.push(pool(figure.at, 25, lantern * (light.darkness * 0.8)))
      }
      :stand => {
        for x in -1..=1 {
          splashes.push(shadow(figure.at + vec2(F32(x) * 3, -1.8), 9, 2.4, 0, light))
        }

        splashes.push(pool(figure.at + vec2(0, 3), 32, lantern * (light.darkness * 1.2)))
      }
    }
  }

  for flurry in flurries {
    quad = Quad.square(flurry.at - vec2(0, 3), weather.flurry_radius * 1.35)
    splashes.push(Splash { quad, shade: flurry.strength() * 0.9 })
  }

  splashes
}

fn add_kid(edit splashes: List<Splash>, figure: Figure, kid: Kid, light: Light) {
  if figure.opacity < 0.5 { return }
  splashes.push(shadow(figure.at, if kid.pose == :upright { 3 } else { 2.2 }, 0.95, 0, light))
  if light.darkness > 0 and kid.has_lantern() {
    splashes.push(pool(figure.at, 8, lantern * (light.darkness * 0.36)))
  }
}

fn shadow(foot: Vec2, height: F32, half_width: F32, taper: F32, light: Light) -> Splash {
  down = light.shadow.normalize_or_zero().perpendicular() * half_width
  quad = Quad {
    center: foot + light.shadow * (height * 0.42),
    across: light.shadow * (height * 0.6),
    down,
  }

  Splash { quad, shade: 0.8, taper }
}

fn pool(at: Vec2, radius: F32, light: Rgb) -> Splash {
  Splash { quad: Quad { center: at, across: vec2(radius, 0), down: vec2(0, radius * 0.75) }, light }
}

pub fn Splash.color_at(self, uv: Vec2) -> Rgba {
  offset = (uv * 2 - 1) / vec2(1, 1 - uv.x * @taper * 0.95)
  nearness = smoothstep(1, 0, offset.length())
  (@light * nearness.powi(3)).with_alpha(@shade * smoothstep(0, 0.35, nearness))
}
