import test_tabs { BrowserTab, TestColor, css, open_blank_tab, open_tab, wait }

with test_tabs

// The window has the hill's own shape, with two pixels to a unit.
fn open_hill() -> BrowserTab {
  tab = open_blank_tab()
  tab.add_gpu()
  tab.resize(640, 400)
  tab.visit("/")
  wait(50ms)
  tab
}

fn color_on_hill(tab: BrowserTab, x: F32, y: F32) -> TestColor {
  tab.color_at(css("canvas"), F64(x) * 2.0, F64(y) * 2.0)
}

test "a white hill stands under a blue sky" {
  set_time_limit(2m)
  tab = open_hill()
  (sky, snow) = (color_on_hill(tab, 120, 22), color_on_hill(tab, 196, 35))
  expect sky.b > sky.r + 50
  expect min(snow.r, min(snow.g, snow.b)) > 200
}

test "a browser with no GPU is told what it needs" {
  expect open_tab("/").is_visible("This page needs WebGPU.")
}
