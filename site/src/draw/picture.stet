// Draws the world, from the sky forward.
import browser
import gpu
import graphics as g
import shading { Camera2d, Rgb, Rgba, Vec2, black, smoothstep, transparent, white }
import ../day
import ../hill
import ../world { World }
import ./drifts { Drifts }
import ./figures { Figure }
import ./flakes { Flake }
import ./ground { Spot }
import ./light { Light, develop }
import ./lighting { Splash }
import ./mounds { Mounds }
import ./rings { Ring }
import ./sky
import ./snow_map { SnowMap }
import ./tracks { Tracks }

// Animations start over after this long, before their seconds become too coarse for an F32.
const ticks_in_animation = day.ticks_per_day * 50

// What the GPU keeps from one frame to the next. `revision` is the one of the snow that the map,
// the drifts and the mounds show.
pub type Picture {
  map: SnowMap,
  drifts: Drifts,
  mounds: Mounds,
  tracks: Tracks,
  fixtures: List<Figure>,
  revision: Size? = none,
}

pub fn Picture.new(world: World) -> Picture {
  Picture {
    map: SnowMap(),
    drifts: Drifts(),
    mounds: Mounds(),
    tracks: Tracks(world.snow),
    fixtures: figures.fixtures(),
  }
}

// Call this after each tick, so that no track is missed between frames.
pub fn Picture.record(edit self, world: World) { @tracks.record(world) }

// `ahead` is the seconds that have passed since the last tick.
pub fn Picture.draw(
  edit self,
  canvas: HTMLCanvasElement,
  world: World,
  ahead: F32,
  camera: Camera2d,
  rings: List<Ring>,
) {
  if replace(edit @revision, world.revision) != world.revision {
    @map.update(world.snow)
    @drifts.update(world.snow)
    @mounds.update(world.snow)
  }

  @tracks.update(@map)

  var frame = g.Frame.new(canvas)
  light = Light.new(world.hour(), F32(world.tick % ticks_in_animation) * day.tick_seconds + ahead)
  standing = figures.gather(world, @fixtures, ahead, camera)
  layers = Layers {
    map: @map,
    drifts: @drifts,
    mounds: @mounds,
    marks: @tracks.texture,
    lighting: draw_lighting(
      edit frame,
      camera,
      lighting.gather(standing, world.weather.flurries, light),
    ),
    light,
    camera,
    blur: camera.size.y / F32(frame.height),
  }

  frame.render_to_screen(black, (edit pass) => {
    pass.camera = camera
    pass.fill(pixel => develop(layers.landscape(pixel)))
    layers.draw_figures(edit pass, standing)
    layers.draw_flakes(edit pass, flakes.gather(world, ahead, light, camera))
    layers.draw_rings(edit pass, rings)
  })
}

// Shadows and lamplight are soft, so half the pixels each way are enough.
fn draw_lighting(edit frame: g.Frame, camera: Camera2d, splashes: List<Splash>) -> g.Texture {
  frame.render_to_texture(
    frame.width.ceil_div(2),
    frame.height.ceil_div(2),
    transparent,
    (edit pass) => {
      pass.camera = camera
      pass.draw_quads(
        gpu.Buffer.of(splashes),
        :sum,
        splash => splash.quad,
        (pixel, splash) => splash.color_at(pixel.uv),
      )
    },
  )
}

// What the last pass reads. `blur` is the width of a pixel.
data Layers {
  map: SnowMap,
  drifts: Drifts,
  mounds: Mounds,
  marks: g.Texture,
  lighting: g.Texture,
  light: Light,
  camera: Camera2d,
  blur: F32,
}

fn Layers.lighting_at(self, at: Vec2) -> Rgba {
  @lighting.sample((at - @camera.top_left) / @camera.size)
}

fn Layers.landscape(self, pixel: g.Fragment) -> Rgb {
  (at, marks) = (pixel.position_2d(), tracks.marks_at(@marks, pixel))
  coverage = smoothstep(-@blur, @blur, at.y - hill.skyline(at.x))
  spot = Spot { at, patch: @map.at(at), marks, lighting: @lighting_at(at) }
  var color = black
  if coverage < 1 { color += sky.color_at(at, @light, @blur) * (1 - coverage) }
  if coverage > 0 {
    relief = @drifts.tint_at(at, @light) * @mounds.shadow_at(at, @light)
    color += ground.color_of(spot, @light, @blur) * relief * coverage
  }

  @mounds.paint_over(color, spot, @light, @blur)
}

fn Layers.draw_figures(self, edit pass: g.RenderPass, standing: List<Figure>) {
  pass.draw_quads(
    gpu.Buffer.of(standing),
    :premultiplied,
    figure => figure.quad(),
    (pixel, figure) => {
      at = pixel.position_2d()
      figure.color_at(at, @light, @lighting_at(at).rgb().min(white), @blur)
    },
  )
}

fn Layers.draw_flakes(self, edit pass: g.RenderPass, falling: List<Flake>) {
  pass.draw_quads(
    gpu.Buffer.of(falling),
    :alpha,
    flake => flake.quad(),
    (pixel, flake) => flake.color_at(pixel.uv, @light),
  )
}

fn Layers.draw_rings(self, edit pass: g.RenderPass, rings: List<Ring>) {
  pass.draw_quads(
    gpu.Buffer.of(rings),
    :alpha,
    ring => ring.quad(@blur),
    (pixel, ring) => ring.color_at(pixel.position_2d(), @light.seconds, @blur),
  )
}
