import test_tabs { BrowserTab, becomes_true, css, role, wait }
import ./model/crossing { Crossing }
import ./testing/opening { open_river, open_save, open_undrawn }
import ./testing/pixels {
  color_in_cut, color_in_plan, is_blue, is_brown, is_pale_stone, is_sandy, redraw,
}
import ./testing/playing { unfold }
import ./testing/pointing { click_at, hover_at, plan, press_arrows }
import ./world { tried_twice, well_stocked }

with test_tabs

test "piers are set and removed by clicking, and a deck appears once they're close enough" {
  set_time_limit(8m)
  tab = open_river()
  redraw(tab)
  expect tab.texts(css(".state")) == ["Open, on 3 piers"]
  (plank, in_shadow, in_sun) =
    (color_in_plan(tab, 48.0, 25.6), color_in_plan(tab, 52.0, 27.0), color_in_plan(tab, 57.0, 26.0))
  expect plank.r > plank.b + 40 and in_shadow.g < in_sun.g - 25
  expect is_pale_stone(color_in_plan(tab, 46.2, 28.7))

  expect tab.is_checked("Masons build for you")
  click_at(tab, :valley(48.0, 29.0))
  tab.point_at(css("h1"), 1.0, 1.0)
  redraw(tab)
  expect not tab.is_checked("Masons build for you")
  expect tab.texts(css(".state")) == ["Closed: a gap is too long to span"]
  expect is_blue(color_in_plan(tab, 48.0, 25.6)) and is_blue(color_in_plan(tab, 45.9, 29.0))

  click_at(tab, :valley(112.0, 17.0))
  expect tab.texts(css("h2")) == ["Heron Bend"] and tab.count(css(".marker.open")) == 0
  click_at(tab, :valley(105.0, 26.0))
  expect tab.texts(css(".state")) == ["Open, on 2 piers"] and tab.count(css(".marker.open")) == 1
  click_at(tab, :valley(100.0, 17.0))
  expect tab.is_visible("There's no room for a pier there.")

  tab.click(role(:tab, "Long Sands"))
  expect tab.texts(css(".state")) == ["Waiting for piers"]
  tab.click("Space piers evenly")
  wait(200ms)
  expect tab.texts(css(".state")) == ["Open, on 3 piers"]
}

test "rock comes out of the yard and lies where it's tipped, until it's lifted" {
  set_time_limit(8m)
  tab = open_river()
  redraw(tab)
  bare = color_in_plan(tab, 70.5, 30.5)
  expect tab.texts(css(".yard")) == ["72 boulders"]

  tab.click("Rock")
  click_at(tab, :valley(70.5, 30.5))
  tab.point_at(css("h1"), 1.0, 1.0)
  redraw(tab)
  expect tab.texts(css(".yard")) == ["60 boulders"]
    and color_in_plan(tab, 70.5, 30.5).g < bare.g - 20

  for _ in 0..6 { click_at(tab, :valley(30.0, 25.0)) }
  expect tab.texts(css(".yard")) == ["0 boulders"]
  expect tab.is_visible("The yard is empty. The quarry sends more after each flood.")

  tab.click("Lift")
  click_at(tab, :valley(70.5, 30.5))
  redraw(tab)
  expect tab.texts(css(".yard")) == ["12 boulders"]
    and color_in_plan(tab, 70.5, 30.5).g > bare.g - 20
}

test "the cut shows the water, the sand and the footings, and takes clicks too" {
  set_time_limit(8m)
  tab = open_river()
  tab.click("Pause")
  redraw(tab)
  expect tab.count(css(".spare")) == 3
  expect is_blue(color_in_cut(tab, 32.5, 0.4)) and is_sandy(color_in_cut(tab, 32.5, -1.5))
  expect is_brown(color_in_cut(tab, 32.5, 5.3)) and color_in_cut(tab, 29.0, -2.1).r < 90

  tab.click(css(".spare:last-of-type"))
  redraw(tab)
  rock = color_in_cut(tab, 36.0, 0.0)
  expect tab.texts(css(".yard")) == ["60 boulders"] and rock.b > rock.g

  click_at(tab, :cut(:ford, 28.0))
  redraw(tab)
  expect tab.count(css(".spare")) == 2 and is_sandy(color_in_cut(tab, 29.0, -2.1))

  // A new pier has the whole depth of its footing to spare.
  click_at(tab, :cut(:ford, 28.0))
  expect tab.texts(css(".spare"))[1] == "2.1 m to spare"
}

test "a right click on a pier leaves it standing" {
  set_time_limit(8m)
  tab = open_river()
  hover_at(tab, :valley(48.0, 29.0))
  tab.right_click(css(plan))
  wait(200ms)
  expect tab.texts(css(".state")) == ["Open, on 3 piers"]
}

test "sliding off a pier's label to cancel the press leaves the pier standing" {
  set_time_limit(8m)
  tab = open_river()
  tab.hover(css(".spare:nth-of-type(2)"))
  tab.pointer_down()
  hover_at(tab, :cut(:ford, 28.0))
  tab.pointer_up()
  wait(200ms)
  expect tab.texts(css(".state")) == ["Open, on 3 piers"]
}

test "the countdown to a flood can be paused and hurried" {
  set_time_limit(8m)
  tab = open_river()
  expect tab.texts(css(".forecast")) == ["Flood 1 in 30 s, to 3.2 m"]
  tab.click("Pause")
  wait(3s)
  expect tab.texts(css(".forecast")) == ["Flood 1 in 30 s, to 3.2 m"]
  tab.click("Hurry")
  wait(2s)
  expect tab.texts(css(".forecast")) == ["Flood 1 in 24 s, to 3.2 m"]
}

// Gives these bridges even piers and no rock, and hurries a flood down on them.
fn flood_bare(tab: BrowserTab, sites: [Crossing]) {
  for site in sites {
    tab.click(role(:tab, site.title))
    tab.click("Space piers evenly")
  }

  tab.click("Bring the flood")
  tab.click("Hurry")
}

test "a pier that falls while another's notice is showing is announced next" {
  set_time_limit(8m)
  tab = open_river()
  flood_bare(tab, [:bend, :narrows])
  expect becomes_true(10s, () => tab.is_visible("A pier has fallen at Heron Bend."))
  expect becomes_true(4s, () => tab.count(css(".marker.struck")) == 2)
  expect tab.is_visible("A pier has fallen at Heron Bend.")
  expect becomes_true(4s, () => tab.is_visible("A pier has fallen at The Narrows."))
}

test "just the bridges that lose a pier are named, in one notice at a time" {
  set_time_limit(8m)
  tab = open_river()
  flood_bare(tab, Crossing.all)
  var notices = ""
  for _ in 0..28 {
    wait(500ms)
    showing = tab.texts(css(".toast"))
    expect showing.size <= 1
    notices.add(showing.join(""))
  }

  expect tab.count(css(".marker.struck")) >= 2
  for site in Crossing.all {
    is_struck = tab.texts(css(".marker.struck")).has("{Int(site) + 1}")
    expect notices.contains(site.title) == is_struck
  }
}

test "the ledger's columns add up" {
  set_time_limit(8m)
  tab = open_river()
  tab.click("Rock")
  click_at(tab, :valley(70.0, 30.0))
  wait(1s)
  tab.click("Pause")
  tab.click("Ledger")
  cells = tab.texts(css(".grains tbody td"))
  sand = cells[1..5].map(text => text.replace(",", "").to_int() else panic("it isn't a number"))
  expect cells[0] == "Buckets of sand" and sand.all(count => count > 0)
  expect sand[0] + sand[1] - sand[2] == sand[3] and sand[0] > sand[1] * 100
  expect cells[10..] == ["Boulders", "0", "12", "0", "12"]
  expect tab.is_visible("No flood has passed yet.")
}

test "the keys pick tools, move along the river and bring a flood, and the game can start over" {
  set_time_limit(8m)
  tab = open_river()
  for key in ["2", "a", "d", "d", "f"] { tab.press(key) }
  wait(200ms)
  expect tab.attribute("Rock", "aria-pressed") == "true" and tab.texts(css("h2")) == ["The Narrows"]
  expect tab.texts(css(".forecast")) == ["Flood 1 is rising: 1.0 m"]

  tab.press("l")
  tab.click("Start over")
  tab.click("Start a new game")
  wait(200ms)
  expect tab.texts(css(".forecast")) == ["Flood 1 in 30 s, to 3.2 m"]
  tab.click("How to play")
  wait(2s)
  expect tab.is_visible("Keep seven bridges up through seven floods")
  expect tab.has_text(css("dialog"), "so whatever you did after that is lost.")
  expect tab.has_text(css("dialog"), "In a flood, a load takes five seconds to come")
  for words in ["Inspect the flood", "Try it again", "Change", "Try this flood again"] {
    expect tab.has_text(css("dialog"), words)
  }

  tab.click("Close")
  expect tab.texts(css(".forecast")) == ["Flood 1 in 30 s, to 3.2 m"]
}

test "a pier can be removed with the keyboard alone" {
  set_time_limit(8m)
  tab = open_river()

  // The first press only shows where the tool is aimed, which is at the middle of the bridge.
  tab.press_in(css(plan), "enter")
  wait(200ms)
  expect tab.texts(css(".state")) == ["Open, on 3 piers"]
  tab.press("enter")
  wait(200ms)
  expect tab.texts(css(".state")) == ["Closed: a gap is too long to span"]
}

test "the keyboard zooms, and can't aim outside the valley" {
  set_time_limit(8m)
  tab = open_river()
  for key in ["=", "="] { tab.press_in(css(plan), key) }
  expect tab.is_disabled("Zoom in")
  tab.press("-")
  expect tab.is_enabled("Zoom in")

  press_arrows(tab, -64, "left", "right")
  press_arrows(tab, 81, "left", "right")
  expect tab.texts(css("h2")) == ["Heron Bend"]
}

test "the widest view is named for what it shows" {
  set_time_limit(8m)
  tab = open_river()
  expect tab.is_enabled("Zoom out") and not tab.is_visible("Show all")
  tab.click("Zoom in")
  tab.click("Widest view")
  expect tab.is_disabled("Zoom out") and tab.is_enabled("Zoom in")
}

// What the page says of the chosen bridge, where its piers are, and how much rock is left.
fn readings(tab: BrowserTab) -> (List<Text>, List<F64>) {
  (tab.texts(css("h2, .state, .yard")), tab.bounding_boxes(css(".spare")).map(box => box.x))
}

test "each tool does the same from the keyboard as it does with a click in that place" {
  set_time_limit(8m)
  (by_mouse, by_keys) = (open_river(), open_river())
  for tab in [by_mouse, by_keys] { tab.press("p") }
  var aim = (48, 29)
  for (tool, x, y) in [
    ("1", 48, 22), ("1", 50, 24), ("2", 21, 33), ("3", 21, 33), ("1", 112, 18), ("2", 109, 18),
  ] {
    before = readings(by_mouse)
    by_mouse.press(tool)
    click_at(by_mouse, :valley(F64(x), F64(y)))

    by_keys.press(tool)
    press_arrows(by_keys, x - aim.0, "left", "right")
    press_arrows(by_keys, y - aim.1, "up", "down")
    by_keys.press("space")
    wait(200ms)
    aim = (x, y)
    expect readings(by_keys) == readings(by_mouse) and readings(by_mouse) != before
  }
}

test "the page fits a phone" {
  set_time_limit(8m)
  tab = open_river()
  tab.resize(380, 740)
  unfold(tab)
  for part in [".controls", ".toolbar", ".legend", ".cut"] {
    box = tab.bounding_box(css(part))
    expect box.x + box.width <= 380.0 and box.y + box.height <= 740.0
  }

  expect tab.bounding_box(css(plan)).height > 330.0
}

test "on a phone the new controls fit, and no notice covers the layer's switch or its views" {
  set_time_limit(8m)
  (width, height) = each((380, 740), (360, 640), (600, 900), (640, 360), (900, 410))
  tab = open_undrawn()
  tab.resize(width, height)
  open_save(tab, tried_twice())
  unfold(tab)
  tab.click("Change")
  tab.click("Try this flood again")
  tab.click("Go back")
  wait(200ms)

  legend = tab.bounding_box(css(".legend"))
  expect tab.count(css(".toast")) == 1 and not tab.bounding_box(css(".toast")).overlaps(legend)
  expect tab.is_visible("Flood 1 waits for you")
  parts = tab.bounding_boxes(css(".legend, .aftermath, .toolbar, .zoom"))
  for k, box in parts {
    expect box.x + box.width <= F64(width) and not parts[..k].any(other => other.overlaps(box))
  }

  tab.click("Deepest digging")
  expect not tab.is_checked("Deepest digging")
  tab.click("Inspect flood 1")
  expect not tab.overflows_horizontally(css(".piers"))
  tab.click("Willow Island 40 m")
  expect tab.count(css("dialog[open]")) == 0 and tab.texts(css("h2")) == ["Willow Island"]
}

test "the toolbar fits with hundreds of boulders on the way" {
  set_time_limit(8m)
  tab = open_undrawn()
  open_save(tab, well_stocked())
  tab.click("Rock")
  for (width, height) in [(380, 740), (360, 640), (640, 360), (900, 410), (840, 700), (1280, 720)] {
    tab.resize(width, height)
    expect tab.texts(css(".yard")) == ["132 boulders, 180 on the way"]
    expect not tab.overflows_horizontally(css(".yard"))
    parts = tab.bounding_boxes(css(".aftermath, .toolbar, .zoom"))
    for k, box in parts {
      expect box.x + box.width <= F64(width) and not parts[..k].any(other => other.overlaps(box))
    }
  }
}

test "the map takes the camera to a crossing, and so does a drag" {
  set_time_limit(8m)
  tab = open_river()
  expect tab.texts(css("h2")) == ["Miller's Ford"]
  tab.click(role(:tab, "Willow Island"))
  wait(1500ms)
  redraw(tab)
  box = tab.bounding_box(css(plan))
  expect tab.texts(css("h2")) == ["Willow Island"]
  expect not is_blue(tab.color_at(css(plan), box.width / 2.0 + 60.0, box.height / 2.0))
  expect is_blue(tab.color_at(css(plan), box.width / 2.0 + 90.0, box.height * 0.25))

  tab.point_at(css(plan), 200.0, 200.0)
  tab.pointer_down()
  tab.point_at(css(plan), 650.0, 200.0)
  tab.pointer_up()
  expect tab.texts(css("h2")) == ["The Narrows"]
}

test "the picture comes back after the GPU has been lost" {
  set_time_limit(8m)
  tab = open_river()
  tab.lose_gpu(missing_for: 3s)
  expect becomes_true(4s, () => tab.is_visible("This page needs WebGPU."))
  wait(4s)
  redraw(tab)
  expect is_blue(color_in_plan(tab, 25.0, 28.0)) and not tab.is_visible("This page needs WebGPU.")
}
