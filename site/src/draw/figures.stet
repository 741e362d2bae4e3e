// Everything that stands on the snow. It's all drawn in one go, from the back to the front.
import shading { Quad, Rgb, Rgba, Vec2 }
import ../world { World }
import ./ink { Ink }
import ./kid { Kid }
import ./light { Light, develop }

pub type Shape = kid(Kid)

// `at` is where it touches the snow.
pub data Figure { at: Vec2, shape: Shape }

// `ahead` is the seconds that have passed since the last tick, so that motion looks smooth.
pub fn gather(world: World, ahead: F32) -> List<Figure> {
  var figures = world.crowd.children.map(child => Figure {
    at: child.body.at + child.body.velocity * ahead,
    shape: :kid(Kid.of(child)),
  })

  figures.sort_by(figure => figure.at.y)
  figures
}

pub fn Figure.quad(self) -> Quad {
  match @shape {
    :kid(kid) => kid.quad(@at)
  }
}

// The color is premultiplied. `lamplight` is what the lamps add at this place.
pub fn Figure.color_at(self, at: Vec2, light: Light, lamplight: Rgb, blur: F32) -> Rgba? {
  var ink = Ink { blur }
  match @shape {
    :kid(kid) => kid.paint(edit ink, at - @at, light.darkness)
  }

  if ink.paint.a == 0 { return none }
  lit = ink.paint.rgb() / ink.paint.a * (light.on(0.95) + lamplight + 0.05) + ink.glow
  develop(lit).opaque() * ink.paint.a
}
