// Draws the world, from the sky forward.
import browser
import graphics as g
import shading { Camera2d, Rgb, black, smoothstep }
import ../day
import ../hill
import ../world { World }
import ./ground
import ./light { Light, develop }
import ./sky
import ./snow_map { SnowMap }
import ./tracks { Tracks }

// What the GPU keeps from one frame to the next. `shown_tick` is the tick that the map shows.
pub type Picture { map: SnowMap, tracks: Tracks, shown_tick: Size? = none }

pub fn Picture.new() -> Picture { Picture { map: SnowMap(), tracks: Tracks() } }

// Call this after each tick, so that no track is missed between frames.
pub fn Picture.record(edit self, world: World) { @tracks.record(world) }

pub fn Picture.draw(edit self, canvas: HTMLCanvasElement, world: World, camera: Camera2d) {
  if replace(edit @shown_tick, world.tick) != world.tick { @map.update(world.snow) }
  @tracks.update(@map)

  var frame = g.Frame.new(canvas)
  light = Light.new(world.hour(), F32(world.tick % day.ticks_per_day) * day.tick_seconds)
  blur = camera.size.y / F32(frame.height)
  (map, marks) = (@map, @tracks.texture)
  frame.render_to_screen(black, (edit pass) => {
    pass.camera = camera
    pass.fill(pixel => develop(landscape(pixel, map, marks, light, blur)))
  })
}

fn landscape(pixel: g.Fragment, map: SnowMap, marks: g.Texture, light: Light, blur: F32) -> Rgb {
  (at, marked) = (pixel.position_2d(), tracks.marks_at(marks, pixel))
  coverage = smoothstep(-blur, blur, at.y - hill.skyline(at.x))
  var color = black
  if coverage < 1 { color += sky.color_at(at, light, blur) * (1 - coverage) }
  if coverage > 0 {
    color += ground.color_at(at, map.at(at), marked, light, blur) * coverage
  }

  color
}
