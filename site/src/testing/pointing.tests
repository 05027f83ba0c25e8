// For the page's tests: aiming at a place, and clicking it.
import test_tabs { BrowserTab, css, wait }
import ../model/crossing { Crossing }

pub const plan = ".plan"
pub const cut_canvas = ".cut canvas"

pub type Spot =
  // So many cells along the valley and across it, while the camera is where it began.
  | valley(F64, F64)
  // So many pixels from the top left of the main picture.
  | picture(F64, F64)
  // So many meters from the north abutment, while the cut shows this bridge.
  | cut(Crossing, F64)
  // So many pixels from the top left of the window, whatever is there.
  | window(F64, F64)

// Gives the element that's at a spot, and the spot's pixel in it.
pub fn locate(tab: BrowserTab, spot: Spot) -> (Text, F64, F64) {
  match spot {
    :valley(x, y) => {
      // The camera begins 48 cells high, with row 5 at its top and the upstream edge at its left.
      scale = tab.bounding_box(css(plan)).height / 48.0
      (css(plan), x * scale, (y - 5.0) * scale)
    }
    :picture(x, y) => (css(plan), x, y)
    :cut(site, meters) => {
      // A row is 2 m, and the cut shows three beyond each abutment.
      share = (meters / 2.0 + 3.0) / F64(site.south - site.north + 6)
      (css(cut_canvas), share * tab.bounding_box(css(cut_canvas)).width, 50.0)
    }
    :window(x, y) => {
      dialogs = [css("dialog.confirm[open]"), css("dialog[open]")]
      top = dialogs.first_where(dialog => tab.count(dialog) > 0) else css("main")
      box = tab.bounding_box(top)
      (top, x - box.x, y - box.y)
    }
  }
}

pub fn hover_at(tab: BrowserTab, spot: Spot) {
  (target, x, y) = locate(tab, spot)
  tab.point_at(target, x, y)
}

// Clicks or taps, and waits 200 ms for the page to answer.
pub fn click_at(tab: BrowserTab, spot: Spot, is_finger: Bool = false) {
  if is_finger {
    (target, x, y) = locate(tab, spot)
    tab.finger_down(target, x, y)
    tab.finger_up()
  } else {
    hover_at(tab, spot)
    tab.pointer_down()
    tab.pointer_up()
  }

  wait(200ms)
}

// An arrow moves the aim by a cell, or by eight with Shift.
pub fn press_arrows(tab: BrowserTab, cells: Int, back: Str, on: Str) {
  key = if cells < 0 { back } else { on }
  for _ in 0..cells.abs() / 8 { tab.press_in(css(plan), "shift+{key}") }
  for _ in 0..cells.abs() % 8 { tab.press_in(css(plan), key) }
}
