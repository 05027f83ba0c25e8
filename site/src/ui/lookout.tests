import test_tabs { BrowserTab, css, role, wait }
import ../model/crossing { Crossing }
import ../testing/opening { open_river }
import ../testing/pixels { is_blue, redraw }
import ../testing/pointing { plan, press_arrows }
import ../testing/reading { in_the_cut }

with test_tabs

fn open_sized(width: Int, height: Int) -> BrowserTab {
  tab = open_river()
  tab.resize(width, height, pixel_ratio: 0.4)
  tab.click("Pause")
  wait(200ms)
  tab
}

// The map dims whatever the main picture leaves out.
fn is_in_the_picture(tab: BrowserTab, site: Crossing) -> Bool {
  redraw(tab)
  map = css(".overview canvas")
  tab.color_at(map, F64(site.column) / 464.0 * tab.bounding_box(map).width, 1.0).g > 112
}

// Spreads two fingers along a bridge that the camera has gone to, until it's as close as it can be.
// The picture begins 48 cells high, with that bridge as near its middle as the valley's ends allow.
// A test's wheel only turns over the middle of the picture, so camera.tests has the rest of that.
fn pinch_open(tab: BrowserTab, site: Crossing) {
  box = tab.bounding_box(css(plan))
  scale = box.height / 48.0
  left = (F64(site.column) * scale - box.width / 2.0).clamp(0.0, 464.0 * scale - box.width)
  (x, y) = (F64(site.column) * scale - left, box.height / 2.0)
  for (finger, side) in [(1, -1.0), (2, 1.0)] {
    tab.finger_down(css(plan), x, y + side * 10.0, finger: finger)
  }

  for (finger, side) in [(1, -1.0), (2, 1.0)] {
    tab.finger_move(css(plan), x, y + side * 45.0, finger: finger)
  }

  for finger in [1, 2] { tab.finger_up(finger: finger) }
}

// Pulls the picture so many pixels to the right, which goes upstream.
fn drag(tab: BrowserTab, pixels: F64) {
  box = tab.bounding_box(css(plan))
  tab.point_at(css(plan), box.width / 2.0, box.height / 2.0)
  tab.pointer_down()
  tab.point_at(css(plan), box.width / 2.0 + pixels, box.height / 2.0)
  tab.pointer_up()
}

test "in a wide window, the buttons zoom in on either end's bridge" {
  set_time_limit(10m)
  tab = open_sized(1366, 657)
  expect not is_in_the_picture(tab, :sands)
  for _ in 0..2 { tab.click("Zoom in") }
  expect is_in_the_picture(tab, :ford) and in_the_cut(tab) == "Miller's Ford"

  tab.click("Widest view")
  tab.click(role(:tab, "Long Sands"))
  wait(each(0s, 2s))
  while tab.is_enabled("Zoom in") { tab.click("Zoom in") }
  wait(1s)
  expect is_in_the_picture(tab, :sands) and in_the_cut(tab) == "Long Sands"
}

test "in a wide window, the wheel keeps the first bridge, and a drag reaches both ends' bridges" {
  set_time_limit(10m)
  tab = open_sized(1366, 657)
  tab.scroll_by(css(plan), 0.0, -100.0)
  expect is_in_the_picture(tab, :ford) and in_the_cut(tab) == "Miller's Ford"
  for _ in 0..8 { drag(tab, -600.0) }
  expect in_the_cut(tab) == "Long Sands"
  for _ in 0..8 { drag(tab, 600.0) }
  expect in_the_cut(tab) == "Miller's Ford"
}

test "in any window, zooming in keeps whichever bridge is chosen, and a drag reaches each end" {
  set_time_limit(20m)
  (width, height) = each((1000, 660), (1920, 600), (900, 340))
  tab = open_sized(width, height)
  for site in Crossing.all {
    for by_fingers in [false, true] {
      tab.click(role(:tab, site.title))
      wait(1500ms)
      if by_fingers {
        pinch_open(tab, site)
      } else {
        for _ in 0..2 { tab.click("Zoom in") }
      }

      expect tab.is_disabled("Zoom in") and in_the_cut(tab) == site.title
      expect is_in_the_picture(tab, site)
      return_to_usual_scale(tab)
    }
  }

  for zoom in ["Widest view", "Zoom in", "Zoom in"] {
    tab.click(zoom)
    for (pixels, site) in [
      (F64(width) * 0.45, Crossing.ford),
      (F64(width) * -0.45, Crossing.sands),
    ] {
      for _ in 0..16 { drag(tab, pixels) }
      expect in_the_cut(tab) == site.title
    }
  }
}

// From the closest view, which is a third as high. Each notch of the wheel is 30% on a log scale.
fn return_to_usual_scale(tab: BrowserTab) {
  for _ in 0..4 { tab.scroll_by(css(plan), 0.0, F64(3).ln() / 0.3 * 25.0) }
}

test "the map takes the camera to a crossing, and so does a drag" {
  set_time_limit(8m)
  tab = open_river()
  expect in_the_cut(tab) == "Miller's Ford"
  tab.click(role(:tab, "Willow Island"))
  wait(1500ms)
  redraw(tab)
  box = tab.bounding_box(css(plan))
  expect in_the_cut(tab) == "Willow Island"
  expect not is_blue(tab.color_at(css(plan), box.width / 2.0 + 60.0, box.height / 2.0))
  expect is_blue(tab.color_at(css(plan), box.width / 2.0 + 90.0, box.height * 0.25))

  tab.point_at(css(plan), 200.0, 200.0)
  tab.pointer_down()
  tab.point_at(css(plan), 650.0, 200.0)
  tab.pointer_up()
  expect in_the_cut(tab) == "The Narrows"
}

test "the keyboard zooms, and can't aim outside the valley" {
  set_time_limit(8m)
  tab = open_river()
  for key in ["=", "="] { tab.press_in(css(plan), key) }
  expect tab.is_disabled("Zoom in")
  tab.press("-")
  expect tab.is_enabled("Zoom in")

  press_arrows(tab, -64, "left", "right")
  press_arrows(tab, 81, "left", "right")
  expect in_the_cut(tab) == "Heron Bend"
}

test "the widest view is named for what it shows" {
  set_time_limit(8m)
  tab = open_river()
  expect tab.is_enabled("Zoom out") and not tab.is_visible("Show all")
  tab.click("Zoom in")
  tab.click("Widest view")
  expect tab.is_disabled("Zoom out") and tab.is_enabled("Zoom in")
}
