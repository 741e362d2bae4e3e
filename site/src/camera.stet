// The part of the hill that the window shows. Window positions are in CSS pixels.
import shading { Camera2d, Vec2, vec2 }
import extra/gestures { Motion }
import extra/zoomable/zoom { Extent, Zoom }
import ./hill

pub const most_zoom = 6.0

// One unit of the hill takes this many pixels when the camera closes in on a child.
const close_up_pixels = 11.0

// `target` is where the keys have steered to, until something else moves the view.
pub data Camera {
  zoom: Zoom = Zoom.new(),
  width: F64 = 960.0,
  height: F64 = 600.0,
  target: Vec2? = none,
}

// How many pixels one unit of the hill takes when all of it is shown.
fn Camera.fit(self) -> F64 { min(@width / F64(hill.width), @height / F64(hill.height)) }

// The whole hill would be tiny in a tall window, so one that has just become tall is zoomed in.
pub fn Camera.resize(edit self, width: F64, height: F64) {
  if height > width and @height <= @width {
    @zoom = Zoom.new(scale: 1.25 * height / max(width, 1.0), x: 0.5)
  }

  (@width, @height) = (max(width, 1.0), max(height, 1.0))
  @stay_on_hill()
}

// Pans and zooms with a gesture.
pub fn Camera.follow(edit self, motion: Motion) {
  across = Extent.new(@width, F64(hill.width) * @fit())
  down = Extent.new(@height, F64(hill.height) * @fit())
  @zoom.follow(motion, across, down, most_zoom)
  @target = none
}

// Pans and zooms with a key. The view stops at the hill's edges, but the aim goes on to them.
pub fn Camera.steer(edit self, motion: Motion) {
  step = vec2(F32(motion.dx / @width), F32(motion.dy / @height)) * @view().size
  target = (@aim() - step).max(Vec2.zero()).min(vec2(hill.width, hill.height))
  @follow(motion)
  @zoom =
    Zoom.new(scale: @zoom.scale, x: F64(target.x / hill.width), y: F64(target.y / hill.height))
  @stay_on_hill()
  @target = target
}

// The place where the keyboard uses a tool.
pub fn Camera.aim(self) -> Vec2 { @target else @place_under(@width / 2.0, @height / 2.0) }

// Eases toward a view that has this place in its middle.
pub fn Camera.drift_toward(edit self, at: Vec2, seconds: F32, is_closing_in: Bool) {
  least_zoom = if is_closing_in { min(close_up_pixels / @fit(), most_zoom) } else { 1.0 }
  share = 1.0 - (F64(seconds) * -4.0).exp()
  @zoom = Zoom.new(
    scale: @zoom.scale + max(least_zoom - @zoom.scale, 0.0) * share,
    x: @zoom.x + (F64(at.x / hill.width) - @zoom.x) * share,
    y: @zoom.y + (F64(at.y / hill.height) - @zoom.y) * share,
  )
  @stay_on_hill()
}

// A gesture that goes nowhere still brings the view back within the hill's edges.
fn Camera.stay_on_hill(edit self) { @follow(Motion { x: 0.0, y: 0.0 }) }

pub fn Camera.view(self) -> Camera2d {
  size = vec2(F32(@width), F32(@height)) / F32(@fit() * @zoom.scale)
  middle = vec2(F32(@zoom.x) * hill.width, F32(@zoom.y) * hill.height)

  // Any height that's left over goes to the sky.
  Camera2d {
    top_left: vec2(middle.x - size.x / 2, min(middle.y - size.y / 2, hill.height - size.y)),
    size,
  }
}

pub fn Camera.place_under(self, x: F64, y: F64) -> Vec2 {
  @view().top_left + vec2(F32(x / @width), F32(y / @height)) * @view().size
}

test "the whole hill shows at first, in the middle of a wide window" {
  var camera = Camera {}
  camera.resize(1000.0, 400.0)
  expect camera.view() == Camera2d { top_left: vec2(-90, 0), size: vec2(500, 200) }
  expect camera.place_under(500.0, 100.0) == vec2(160, 50)
}

test "a phone's window is filled by a part of the hill, which reaches its bottom" {
  var camera = Camera {}
  camera.resize(400.0, 800.0)
  view = camera.view()
  expect view.size.x.is_near(128, 0.01) and (view.top_left.y + view.size.y).is_near(200, 0.01)
}
