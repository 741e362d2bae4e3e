// Helpers for the tests that look at the page's picture.
import shading { Vec2 }
import test_tabs { BrowserTab, TestColor, css, open_blank_tab, wait }
import ./controls { Pace, Tool }
import ./session { Session }
import ./world { World }

// `twin` is a session with the same seed as the page's, which is kept at the same tick. So it says
// where each thing should be in the picture.
pub data Viewing { tab: BrowserTab, twin: Session }

// The window has the hill's own shape, with this many pixels to a unit.
pub const scale = 4.0

pub fn Viewing.open() -> Viewing {
  tab = open_blank_tab()
  tab.add_gpu()
  tab.resize(1280, 800)
  tab.set_frame_rate(10)
  tab.set_gpu_drawing(false)
  tab.visit("/")
  Viewing { tab, twin: Session.new(1) }
}

pub fn Viewing.world(self) -> read World { @twin.world }

// Lets some tenths of a second pass, and draws only the last of them.
pub fn Viewing.play(edit self, tenths: Int, pace: Pace = :normal) {
  // A key, unlike a click, leaves the pointer where it is.
  @tab.press("{5 + Int(pace)}")
  wait(100ms * (tenths - 1))
  @tab.set_gpu_drawing(true)
  wait(100ms)
  @tab.set_gpu_drawing(false)
  for _ in 0..tenths {
    @twin.pass(0.1 * pace.speed, _ => {})
  }
}

// Clicks on a place with a tool. The page acts on that in its next frame.
pub fn Viewing.use(edit self, tool: Tool, at: Vec2) {
  @tab.click(tool.label)
  @tab.point_at(css("canvas"), F64(at.x) * scale, F64(at.y) * scale)
  @tab.pointer_down()
  @tab.pointer_up()
  @twin.press(tool, at)
}

pub fn Viewing.color_at(self, at: Vec2) -> TestColor {
  @tab.color_at(css("canvas"), F64(at.x) * scale, F64(at.y) * scale)
}

pub fn brightness(color: TestColor) -> Int { (color.r + color.g + color.b) / 3 }
