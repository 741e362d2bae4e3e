// Everything that stands on the snow. It's all drawn in one go, from the back to the front.
import shading { Camera2d, Quad, Rgb, Rgba, Vec2, smoothstep, vec2 }
import ../child { Child }
import ../hill
import ../mind { run_count }
import ../paths
import ../runs
import ../scenery
import ../snow { Snow }
import ../world { World }
import ./ink { Ink }
import ./kid { Kid }
import ./light { Light, develop }
import ./props

pub type Shape = kid(Kid) | pine(height: F32) | flag(is_blocked: Bool) | lamp | stand

// `at` is where it touches the snow.
pub data Figure { at: Vec2, shape: Shape, opacity: F32 = 1 }

// The figures that never change.
pub fn fixtures() -> List<Figure> {
  var pines = scenery.woods()
  pines.extend(scenery.lone_pines)
  pines.map(pine => Figure { at: pine.at, shape: :pine(pine.height) })
    + scenery.lamps().map(at => Figure { at, shape: :lamp })
}

// The figures that are in view. `ahead` is the seconds that have passed since the last tick, so
// that motion looks smooth.
pub fn gather(world: World, fixed: [Figure], ahead: F32, camera: Camera2d) -> List<Figure> {
  var figures = world.crowd.children.map(child => figure_of(child, ahead))
  figures.extend(fixed)
  figures.push(Figure { at: world.stand(), shape: :stand })
  for run in 0..run_count {
    figures.push(Figure { at: runs.flag(run), shape: :flag(world.is_blocked(run)) })
  }

  // The margin is for whatever stands outside the view, but reaches into it or casts light there.
  middle = camera.top_left + camera.size / 2
  figures.retain(
    figure => ((figure.at - middle).abs() - camera.size / 2).max(Vec2.zero()).length_squared()
      < 30 * 30
  )
  for edit figure in figures { figure.fade_for_bumps(world.snow) }

  figures.sort_by(figure => figure.at.y)
  figures
}

// A pine or the stand fades when there's a bump behind it, so that the bump shows through. Pines
// fade the most, since in the woods they stand several deep.
fn Figure.fade_for_bumps(edit self, ground: Snow) {
  match @shape {
    :pine(height) => @opacity = 1 - bump_behind(@at, height, ground) * 0.8
    :stand => @opacity = 1 - bump_behind(@at, 10, ground) * 0.4
    :kid(_) | :flag(_) | :lamp => {}
  }
}

// How surely a bump is behind something this tall, from 0 to 1.
fn bump_behind(foot: Vec2, height: F32, ground: Snow) -> F32 {
  var most = 0
  for part in [vec2(0, -0.1), vec2(-0.25, -0.35), vec2(0.25, -0.35), vec2(0, -0.7)] {
    most = max(most, ground.cells[hill.cell_at(foot + part * height)].heaped)
  }

  smoothstep(6, 16, F32(most))
}

// Children fade in and out at the gates.
fn figure_of(child: Child, ahead: F32) -> Figure {
  at = child.body.at + child.body.velocity * ahead
  Figure { at, shape: :kid(Kid.of(child)), opacity: smoothstep(3, 6, paths.distance_to_gate(at)) }
}

pub fn Figure.quad(self) -> Quad {
  match @shape {
    :kid(kid) => kid.quad(@at)
    :pine(height) => props.quad(@at, height * 0.64, height)
    :flag(_) => props.quad(@at + vec2(1, 0), 3, 5)
    :lamp => props.quad(@at, 2, 8.5)
    :stand => props.quad(@at, 13.5, 14.5)
  }
}

// The color is premultiplied. `lamplight` is what the lamps add at this place.
pub fn Figure.color_at(self, at: Vec2, light: Light, lamplight: Rgb, blur: F32) -> Rgba? {
  var ink = Ink { blur }
  match @shape {
    :kid(kid) => kid.paint(edit ink, at - @at, light.darkness)
    :pine(height) => props.paint_pine(edit ink, at - @at, height, light.seconds)
    :flag(is_blocked) => props.paint_flag(edit ink, at - @at, is_blocked, light.seconds + @at.x)
    :lamp => props.paint_lamp(edit ink, at - @at, light.darkness)
    :stand => props.paint_stand(edit ink, at - @at, light.darkness, light.seconds)
  }

  if ink.paint.a == 0 { return none }

  // Everything keeps some color after dark, and coats the most, so that children can be told apart.
  least_light: F32 = if @shape is :kid(_) {
    0.06 + light.darkness * 0.2
  } else {
    0.02 + light.darkness * 0.06
  }

  lit = (ink.paint.rgb() * (light.on(0.95) + lamplight + least_light) + ink.glow) / ink.paint.a
  develop(lit).opaque() * (ink.paint.a * @opacity)
}
