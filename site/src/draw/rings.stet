// Dashed circles, which show where a tool will work and which child is being followed.
import math
import shading { Quad, Rgba, Vec2, fract, rgb, smoothstep }

pub data Ring { at: Vec2, radius: F32 }

pub fn Ring.quad(self, blur: F32) -> Quad { Quad.square(@at, @radius + blur * 6) }

// The dashes are dark and light by turns, so that they show by day and by night.
pub fn Ring.color_at(self, at: Vec2, seconds: F32, blur: F32) -> Rgba {
  offset = at - @at
  is_dark = fract(offset.y.atan2(offset.x) * 12 / F32(math.tau) + seconds * 0.5) < 0.6
  color = if is_dark { rgb(0.02, 0.05, 0.22) } else { rgb(1, 0.8, 0.25) }
  color.with_alpha(smoothstep(0.15 + blur * 1.2, 0.15, (offset.length() - @radius).abs()) * 0.85)
}
