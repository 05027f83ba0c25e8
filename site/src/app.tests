import test_tabs { BrowserTab, TestColor, becomes_true, css, open_blank_tab, role, wait }

with test_tabs

const plan = ".plan"

// Drawing is slow without a real GPU, so it's off except when a test looks at the picture.
fn open_river() -> BrowserTab {
  tab = open_blank_tab()
  tab.add_gpu()
  tab.resize(1000, 640)
  tab.set_frame_rate(10)
  tab.set_gpu_drawing(false)
  tab.visit("/")
  wait(200ms)
  tab
}

fn draw(tab: BrowserTab) {
  tab.set_gpu_drawing(true)
  wait(200ms)
  tab.set_gpu_drawing(false)
}

// The pixel that shows a place in the valley, while the camera is where it began: 48 cells high,
// with row 5 at its top and the upstream edge at its left.
fn pixel_of(tab: BrowserTab, x: F64, y: F64) -> (F64, F64) {
  scale = tab.bounding_box(css(plan)).height / 48.0
  (x * scale, (y - 5.0) * scale)
}

fn color_of(tab: BrowserTab, x: F64, y: F64) -> TestColor {
  (across, down) = pixel_of(tab, x, y)
  tab.color_at(css(plan), across, down)
}

fn is_blue(color: TestColor) -> Bool { color.b > color.r + 25 and color.g > color.r + 25 }

fn is_green(color: TestColor) -> Bool { color.g > color.b + 30 and color.g > color.r + 10 }

fn is_sandy(color: TestColor) -> Bool { color.r > color.g > color.b and color.r > 190 }

test "a blue river runs between green banks, past a bar of sand" {
  set_time_limit(2m)
  tab = open_river()
  draw(tab)
  expect is_blue(color_of(tab, 25.0, 28.0)) and is_blue(color_of(tab, 80.0, 36.0))
  expect is_green(color_of(tab, 64.0, 49.0)) and is_sandy(color_of(tab, 118.0, 32.0))

  map = tab.bounding_box(css(".overview canvas"))
  expect is_blue(tab.color_at(css(".overview canvas"), map.width * 0.05, map.height * 0.5))
  expect is_green(tab.color_at(css(".overview canvas"), map.width * 0.05, map.height * 0.05))
}

test "the map takes the camera to a crossing, and so does a drag" {
  set_time_limit(2m)
  tab = open_river()
  expect tab.texts(css("h2")) == ["Miller's Ford"]
  tab.click(role(:tab, "Willow Island"))
  wait(1500ms)
  draw(tab)
  box = tab.bounding_box(css(plan))
  expect tab.texts(css("h2")) == ["Willow Island"]
  expect not is_blue(tab.color_at(css(plan), box.width / 2.0 + 60.0, box.height / 2.0))
  expect is_blue(tab.color_at(css(plan), box.width / 2.0 + 90.0, box.height * 0.25))

  tab.point_at(css(plan), 200.0, 200.0)
  tab.pointer_down()
  tab.point_at(css(plan), 650.0, 200.0)
  tab.pointer_up()
  expect tab.texts(css("h2")) == ["The Narrows"]
}

test "the picture comes back after the GPU has been lost" {
  set_time_limit(2m)
  tab = open_river()
  tab.lose_gpu(missing_for: 3s)
  expect becomes_true(4s, () => tab.is_visible("This page needs WebGPU."))
  wait(4s)
  draw(tab)
  expect is_blue(color_of(tab, 25.0, 28.0)) and not tab.is_visible("This page needs WebGPU.")
}
