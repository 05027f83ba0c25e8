// For the page's tests: looking at the pictures.
import test_tabs { BrowserTab, TestColor, css, wait }
import ./pointing { cut_canvas, locate }

// Draws the pictures as they are now.
pub fn redraw(tab: BrowserTab) {
  tab.set_gpu_drawing(true)
  wait(200ms)
  tab.set_gpu_drawing(false)
}

// The color of a place in the valley, while the camera is where it began.
pub fn color_in_plan(tab: BrowserTab, x: F64, y: F64) -> TestColor {
  (target, across, down) = locate(tab, :valley(x, y))
  tab.color_at(target, across, down)
}

// The cut at Miller's Ford shows rows 12 to 46, and heights down to -5.5 meters. It squeezes
// those above 3.5, so the deck is at 5.3.
pub fn color_in_cut(tab: BrowserTab, row: F64, height: F64) -> TestColor {
  box = tab.bounding_box(css(cut_canvas))
  tab.color_at(css(cut_canvas), (row - 12.0) / 34.0 * box.width, (7.0 - height) / 12.5 * box.height)
}

// How many of the places along a line down the picture have such a color. They're 0.2 cells apart.
pub fn count_down(
  tab: BrowserTab,
  x: F64,
  top: F64,
  count: Int,
  is_wanted: fn(TestColor) -> Bool,
) -> Int {
  List.filled_by(count, k => color_in_plan(tab, x, top + F64(k) * 0.2)).count(is_wanted)
}

pub fn is_white(color: TestColor) -> Bool { min(color.r, min(color.g, color.b)) > 185 }

pub fn is_pale_stone(color: TestColor) -> Bool { color.r > 150 and (color.r - color.b).abs() < 35 }

pub fn is_blue(color: TestColor) -> Bool { color.b > color.r + 25 and color.g > color.r + 25 }

pub fn is_green(color: TestColor) -> Bool { color.g > color.b + 30 and color.g > color.r + 10 }

pub fn is_brown(color: TestColor) -> Bool { color.r > color.g > color.b + 15 }

pub fn is_sandy(color: TestColor) -> Bool { color.r > color.g > color.b and color.r > 190 }
