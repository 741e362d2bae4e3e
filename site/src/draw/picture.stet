// Draws the world, from the sky forward.
import browser
import graphics as g
import shading { Camera2d, Rgb, Vec2, black, smoothstep }
import ../day
import ../hill
import ../world { World }
import ./ground
import ./light { Light, develop }
import ./sky

pub fn draw(canvas: HTMLCanvasElement, world: World, camera: Camera2d) {
  var frame = g.Frame.new(canvas)
  light = Light.new(world.hour(), F32(world.tick % day.ticks_per_day) * day.tick_seconds)
  blur = camera.size.y / F32(frame.height)
  frame.render_to_screen(black, (edit pass) => {
    pass.camera = camera
    pass.fill(pixel => develop(landscape(pixel.position_2d(), light, blur)))
  })
}

fn landscape(at: Vec2, light: Light, blur: F32) -> Rgb {
  coverage = smoothstep(-blur, blur, at.y - hill.skyline(at.x))
  var color = black
  if coverage < 1 { color += sky.color_at(at, light, blur) * (1 - coverage) }
  if coverage > 0 { color += ground.color_at(at, light, blur) * coverage }
  color
}
