// Helpers for the tests that look at the page's picture.
import shading { Vec2 }
import test_tabs { BrowserTab, TestColor, css, open_blank_tab, wait }
import ./day
import ./world { World }

// `twin` is a world with the same seed as the page's, which is kept at the same tick. So it says
// where each thing should be in the picture.
pub data Viewing { tab: BrowserTab, twin: World }

// The window has the hill's own shape, with this many pixels to a unit.
pub const scale = 4.0

pub fn Viewing.open() -> Viewing {
  tab = open_blank_tab()
  tab.add_gpu()
  tab.resize(1280, 800)
  tab.set_frame_rate(10)
  tab.set_gpu_drawing(false)
  tab.visit("/")
  Viewing { tab, twin: World.new(1) }
}

// Lets some tenths of a second pass, and draws only the last of them.
pub fn Viewing.play(edit self, tenths: Int) {
  wait(100ms * (tenths - 1))
  @tab.set_gpu_drawing(true)
  wait(100ms)
  @tab.set_gpu_drawing(false)
  for _ in 0..tenths * day.ticks_per_second / 10 { @twin.step() }
}

pub fn Viewing.color_at(self, at: Vec2) -> TestColor {
  @tab.color_at(css("canvas"), F64(at.x) * scale, F64(at.y) * scale)
}

pub fn brightness(color: TestColor) -> Int { (color.r + color.g + color.b) / 3 }
