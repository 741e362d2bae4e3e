// Small pictures that are painted in layers, from shapes that are given by the distance to their
// outline. That distance is negative inside the shape.
import shading { Rgb, Rgba, Vec2, saturate, transparent, vec2 }

// The painting at one pixel. `paint` is what's lit from outside, and is premultiplied. `glow` is
// the light that it gives off itself.
pub data Ink { blur: F32, paint: Rgba = transparent, glow: Rgb = shading.black }

fn Ink.coverage(self, distance: F32) -> F32 { saturate(0.5 - distance / @blur) }

pub fn Ink.fill(edit self, distance: F32, color: Rgb) {
  @paint = @paint.mix(color.opaque(), @coverage(distance))
  @glow *= 1 - @coverage(distance)
}

pub fn Ink.shine(edit self, distance: F32, light: Rgb) { @glow += light * @coverage(distance) }

pub fn disk(at: Vec2, center: Vec2, radius: F32) -> F32 { (at - center).length() - radius }

// This is only exact for a circle, but it's near enough to smooth an edge.
pub fn oval(at: Vec2, center: Vec2, radii: Vec2) -> F32 {
  (((at - center) / radii).length() - 1) * min(radii.x, radii.y)
}

pub fn stroke(at: Vec2, from: Vec2, to: Vec2, radius: F32) -> F32 {
  along = saturate((at - from).dot(to - from) / max((to - from).length_squared(), 0.0001))
  disk(at, from.mix(to, along), radius)
}

pub fn box(at: Vec2, center: Vec2, half_size: Vec2) -> F32 {
  outside = (at - center).abs() - half_size
  max(outside.x, outside.y)
}

// An upright triangle, whose sides spread by `spread` for each unit below its tip.
pub fn cone(at: Vec2, tip: Vec2, height: F32, spread: F32) -> F32 {
  offset = at - tip
  max((offset.x.abs() - offset.y * spread) / vec2(1, spread).length(), offset.y - height)
}

expect disk(vec2(3, 4), Vec2.zero(), 2) == 3
expect stroke(vec2(5, 2), Vec2.zero(), vec2(9, 0), 0.5) == 1.5
expect box(vec2(1, 0), Vec2.zero(), vec2(3, 1)) == -1
expect cone(vec2(0, 2), Vec2.zero(), 4, 1) < 0 < cone(vec2(3, 2), Vec2.zero(), 4, 1)
