// Helpers for the tests that look at the page's picture.
import shading { Vec2, vec2 }
import test_tabs { BrowserTab, TestColor, css, open_blank_tab, wait }
import ./camera { Camera }
import ./controls { Pace, Tool }
import ./day
import ./session { Session }
import ./world { World }

// `twin` is a session with the same seed as the page's, which is kept at the same tick. So it says
// where each thing should be in the picture.
pub data Viewing { tab: BrowserTab, twin: Session }

// The window has the hill's own shape, with this many pixels to a unit.
pub const scale = 4.0

// The first frame has the tracks from before the page opened, but drawing it is slow.
pub fn Viewing.open(draws_first_frame: Bool = false, browser: Str = "tab") -> Viewing {
  tab = open_blank_tab(browser: browser)
  tab.add_gpu()
  tab.add_touch_screen()
  tab.resize(1280, 800)
  tab.set_frame_rate(10)
  tab.set_gpu_drawing(draws_first_frame)
  tab.visit("/")
  tab.set_gpu_drawing(false)
  Viewing { tab, twin: Session.new(1) }
}

pub fn Viewing.world(self) -> read World { @twin.world }

// A key, unlike a click, leaves the pointer where it is.
fn Viewing.choose(self, pace: Pace) { @tab.press("{5 + Int(pace)}") }

// Lets some tenths of a second pass, and draws only the last of them. A frame takes the software
// GPU several seconds, so pass `draws: false`, here and below, if nothing will look at it.
pub fn Viewing.play(edit self, tenths: Int, pace: Pace = :normal, draws: Bool = true) {
  @choose(pace)
  wait(100ms * (tenths - 1))
  @tab.set_gpu_drawing(draws)
  wait(100ms)
  @tab.set_gpu_drawing(false)
  for _ in 0..tenths {
    @twin.pass(0.1 * pace.speed, _ => {})
  }
}

// The place that the page takes a pointer to be at. It can differ in the last bit from the one that
// was meant, and one shovelful on another cell is enough to put the twin out of step.
fn as_pointed(at: Vec2) -> Vec2 {
  Camera { width: 1280.0, height: 800.0 }.place_under(F64(at.x) * scale, F64(at.y) * scale)
}

// Clicks on a place with a tool. The page acts on that in its next frame.
pub fn Viewing.use(edit self, tool: Tool, at: Vec2) {
  @tab.click(tool.label)
  @point_at(at)
  @tab.pointer_down()
  @tab.pointer_up()
  @twin.press(tool, as_pointed(at))
}

// Holds a tool down at a place for some tenths of a second. Then it moves the pointer's ring out of
// the way, pauses and draws.
pub fn Viewing.hold(
  edit self,
  tool: Tool,
  at: Vec2,
  tenths: Int,
  pace: Pace = :paused,
  draws: Bool = true,
) {
  @choose(pace)
  @tab.click(tool.label)
  @point_at(at)
  @tab.pointer_down()
  wait(100ms * tenths)
  @tab.pointer_up()
  @point_at(vec2(160, 2))

  // The tool waits out the first frame, and letting go counts as a click.
  for tenth in 0..tenths {
    if tenth > 0 { @twin.hold(tool, as_pointed(at), 0.1) }
    @twin.pass(0.1 * pace.speed, _ => {})
  }

  @twin.press(tool, as_pointed(at))
  @play(1, pace: :paused, draws: draws)
}

pub fn Viewing.point_at(self, at: Vec2) {
  @tab.point_at(css("canvas"), F64(at.x) * scale, F64(at.y) * scale)
}

// Hurries on to a time on the clock, and pauses there.
pub fn Viewing.play_until(edit self, time: Str, draws: Bool = true) {
  @choose(:fast)
  while day.clock(@world().tick) != time {
    @twin.pass(0.1 * Pace.fast.speed, _ => {})
    wait(100ms)
  }

  @play(1, pace: :paused, draws: draws)

  // The twin is still in step.
  expect @tab.texts(css(".tally dd"))[2] == @world().history.rides().with_commas()
}

pub fn Viewing.color_at(self, at: Vec2) -> TestColor {
  @tab.color_at(css("canvas"), F64(at.x) * scale, F64(at.y) * scale)
}

pub fn Viewing.mean_brightness(self, places: [Vec2]) -> Int {
  places.sum(at => brightness(@color_at(at))) / places.size
}

// Whether nobody but the child with this number is close enough to be drawn over a place.
pub fn is_unhidden(at: Vec2, world: World, except: Size? = none, reach: F32 = 4.5) -> Bool {
  world.crowd.children.all(child => child.number == except or (child.body.at - at).length() > reach)
}

// The first few of some places that no child is drawn over. Reading a pixel is slow, so it's few.
pub fn uncovered(view: Viewing, places: [Vec2]) -> List<Vec2> {
  children = view.world().crowd.children
  var found =
    places.filter(at => children.all(child => (child.body.at - vec2(0, 0.8) - at).length() > 2.3))
  found.truncate(3)
  found
}

// Some items that are spread evenly through a list, which has to have that many.
pub fn spread<T: Copy>(items: [T], count: Size) -> List<T> {
  expect items.size >= count
  List.filled_by(count, k => items[k * items.size / count])
}

pub fn brightness(color: TestColor) -> Int { (color.r + color.g + color.b) / 3 }

// How far a color is from gray, in levels of 255.
pub fn chroma(color: TestColor) -> Int {
  max(color.r, max(color.g, color.b)) - min(color.r, min(color.g, color.b))
}

// The most that two colors differ by in red, green or blue.
pub fn difference(a: TestColor, b: TestColor) -> Int {
  max((a.r - b.r).abs(), max((a.g - b.g).abs(), (a.b - b.b).abs()))
}

// A color's place on the color wheel, in degrees: 0 is red, 120 is green and 240 is blue.
pub fn hue(color: TestColor) -> F64 {
  (r, g, b) = (F64(color.r), F64(color.g), F64(color.b))
  ((g - b) * 3.0.sqrt()).atan2(2.0 * r - g - b).to_degrees().floor_mod(360.0)
}

// How many degrees apart two colors are on that wheel.
pub fn hue_gap(a: TestColor, b: TestColor) -> F64 {
  ((hue(a) - hue(b) + 180.0).floor_mod(360.0) - 180.0).abs()
}

pub fn is_pink(color: TestColor) -> Bool { chroma(color) >= 40 and 280.0 <= hue(color) <= 355.0 }

expect is_pink(TestColor { r: 255, g: 105, b: 180 }) and not is_pink(TestColor { r: 236, g: 173 })
