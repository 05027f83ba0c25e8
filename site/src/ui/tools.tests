import test_tabs { BrowserTab, css, role, wait }
import ../testing/opening { open_river }
import ../testing/pixels { color_in_plan, is_blue, is_pale_stone, redraw }
import ../testing/pointing { click_at, hover_at, plan, press_arrows }
import ../testing/reading { in_the_cut, yard }

with test_tabs

test "piers are set and removed by clicking, and a deck appears once they're close enough" {
  set_time_limit(8m)
  tab = open_river()
  redraw(tab)
  expect tab.texts(css(".state")) == ["Open, on 3 piers"]
  (plank, in_shadow, in_sun) =
    (color_in_plan(tab, 48.0, 25.6), color_in_plan(tab, 52.0, 27.0), color_in_plan(tab, 57.0, 26.0))
  expect plank.r > plank.b + 40 and in_shadow.g < in_sun.g - 25
  expect is_pale_stone(color_in_plan(tab, 46.2, 28.7))

  expect tab.is_checked("Masons build for you")
  click_at(tab, :valley(48.0, 29.0))
  tab.point_at(css("h1"), 1.0, 1.0)
  redraw(tab)
  expect not tab.is_checked("Masons build for you")
  expect tab.texts(css(".state")) == ["Closed: a gap is too long to span"]
  expect is_blue(color_in_plan(tab, 48.0, 25.6)) and is_blue(color_in_plan(tab, 45.9, 29.0))

  click_at(tab, :valley(112.0, 17.0))
  expect in_the_cut(tab) == "Heron Bend" and tab.count(css(".marker.open")) == 0
  click_at(tab, :valley(105.0, 26.0))
  expect tab.texts(css(".state")) == ["Open, on 2 piers"] and tab.count(css(".marker.open")) == 1
  click_at(tab, :valley(100.0, 17.0))
  expect tab.is_visible("There's no room for a pier there.")

  tab.click(role(:tab, "Long Sands"))
  expect tab.texts(css(".state")) == ["Waiting for piers"]
  tab.click("Space piers evenly")
  wait(200ms)
  expect tab.texts(css(".state")) == ["Open, on 3 piers"]
}

test "rock comes out of the yard and lies where it's tipped, until it's lifted" {
  set_time_limit(8m)
  tab = open_river()
  redraw(tab)
  bare = color_in_plan(tab, 70.5, 30.5)
  expect yard(tab) == "72 boulders"

  tab.click("Rock")
  click_at(tab, :valley(70.5, 30.5))
  tab.point_at(css("h1"), 1.0, 1.0)
  redraw(tab)
  expect yard(tab) == "60 boulders" and color_in_plan(tab, 70.5, 30.5).g < bare.g - 20

  for _ in 0..6 { click_at(tab, :valley(30.0, 25.0)) }
  expect yard(tab) == "0 boulders"
  expect tab.is_visible("The yard is empty. The quarry sends more after each flood.")

  tab.click("Lift")
  click_at(tab, :valley(70.5, 30.5))
  redraw(tab)
  expect yard(tab) == "12 boulders" and color_in_plan(tab, 70.5, 30.5).g > bare.g - 20
}

test "a right click on a pier leaves it standing" {
  set_time_limit(8m)
  tab = open_river()
  hover_at(tab, :valley(48.0, 29.0))
  tab.right_click(css(plan))
  wait(200ms)
  expect tab.texts(css(".state")) == ["Open, on 3 piers"]
}

test "a pier can be removed with the keyboard alone" {
  set_time_limit(8m)
  tab = open_river()

  // The first press only shows where the tool is aimed, which is at the middle of the bridge.
  tab.press_in(css(plan), "enter")
  wait(200ms)
  expect tab.texts(css(".state")) == ["Open, on 3 piers"]
  tab.press("enter")
  wait(200ms)
  expect tab.texts(css(".state")) == ["Closed: a gap is too long to span"]
}

// What the page says of the chosen bridge, where its piers are, and how much rock is left.
fn readings(tab: BrowserTab) -> (List<Text>, List<F64>) {
  (tab.texts(css("h2, .state, .yard")), tab.bounding_boxes(css(".spare")).map(box => box.x))
}

test "each tool does the same from the keyboard as it does with a click in that place" {
  set_time_limit(8m)
  (by_mouse, by_keys) = (open_river(), open_river())
  for tab in [by_mouse, by_keys] { tab.press("p") }
  var aimed = (48, 29)
  for (tool, x, y) in [
    ("1", 48, 22), ("1", 50, 24), ("2", 21, 33), ("3", 21, 33), ("1", 112, 18), ("2", 109, 18),
  ] {
    before = readings(by_mouse)
    by_mouse.press(tool)
    click_at(by_mouse, :valley(F64(x), F64(y)))

    by_keys.press(tool)
    press_arrows(by_keys, x - aimed.0, "left", "right")
    press_arrows(by_keys, y - aimed.1, "up", "down")
    by_keys.press("space")
    wait(200ms)
    aimed = (x, y)
    expect readings(by_keys) == readings(by_mouse) and readings(by_mouse) != before
  }
}
