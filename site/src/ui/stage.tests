import test_tabs { BoundingBox, BrowserTab, css, role, wait }
import ../orders { Tool }
import ../testing/opening { open_save, open_undrawn }
import ../testing/playing { hurry_until, unfold }
import ../testing/pointing { click_at }
import ../testing/reading { expect_apart, forecast, in_the_cut, yard }
import ../testing/saved_games { tried_twice, well_stocked }

with test_tabs

// These are each phone's width and height, and the height that its picture has to have.
const phones: List<(Int, Int, F64)> = [
  (320, 568, 176.0), (375, 553, 197.0), (390, 664, 307.0), (667, 331, 151.0), (844, 340, 153.0),
]

fn shared_area(a: BoundingBox, b: BoundingBox) -> F64 {
  max(min(a.x + a.width, b.x + b.width) - max(a.x, b.x), 0.0)
    * max(min(a.y + a.height, b.y + b.height) - max(a.y, b.y), 0.0)
}

fn area(box: BoundingBox) -> F64 { box.width * box.height }

fn expect_half_clear(tab: BrowserTab) {
  picture = tab.bounding_box(css(".plan"))
  panels = tab.bounding_boxes(css(".stage > :not(.plan, .no-gpu), .overview"))
  expect panels.sum(panel => shared_area(panel, picture)) <= area(picture) / 2.0
}

// Every control, figure and panel is inside its part of the page, holds its words, and is clear of
// the others.
fn expect_all_whole(tab: BrowserTab, width: Int, height: Int) {
  parts = ":is(button, label, h1, h2, p:not(.no-gpu))"
  panels = ".legend, .aftermath, .toolbar, .zoom"
  expect not tab.overflows_horizontally(css("main {parts}"))
  expect_apart(tab, "main {parts}")
  expect_apart(tab, panels)
  for box in tab.bounding_boxes(css("{panels}, .controls, .cut")) {
    expect box.x + box.width <= F64(width) and box.y + box.height <= F64(height)
  }

  for frame in ["main", ".stage", ".dock"] {
    room = tab.bounding_box(css(frame))
    expect tab.bounding_boxes(css("{frame} {parts}"))
        .filter(box => shared_area(box, room) < area(box) - 1.0)
      == []
  }
}

test "on a small phone after a flood, half the picture is clear, and each control can be tapped" {
  set_time_limit(10m)
  (width, height, least_height) = each(phones)
  tab = open_undrawn(has_touch: true)
  tab.resize(width, height)
  hurry_until(tab, "Flood 2 in")
  wait(13s)
  tab.tap(role(:tab, "Heron Bend"))
  expect tab.texts(css(".state")) == ["Closed: a gap is too long to span"]
  expect forecast(tab) == "Flood 2 in 45 s, to 3.6 m" and yard(tab) == "96 boulders"
  for _ in 0..2 {
    expect_half_clear(tab)
    expect_all_whole(tab, width, height)
    picture = tab.bounding_box(css(".plan"))
    expect picture.width == F64(width) and picture.height >= least_height
    unfold(tab)
  }

  for choice in ["Rock", "Lift", "Pier", "Latest flood", "All floods"] {
    tab.tap(choice)
    expect tab.attribute(choice, "aria-pressed") == "true"
  }

  for (opener, closer) in [("Inspect flood 1", "Close"), ("Try this flood again", "Cancel")] {
    for button in [opener, closer] {
      tab.tap(button)
      wait(1s)
    }
  }

  for switch in ["Deepest digging", "Masons build for you"] {
    tab.tap(switch)
    wait(200ms)
    expect not tab.is_checked(switch)
  }

  tab.tap("Space piers evenly")
  wait(200ms)
  expect tab.texts(css(".state")) == ["Open, on 2 piers"]
}

test "on a small phone at a flood's crest, its height and the boulders can be read whole" {
  set_time_limit(10m)
  tab = open_undrawn(has_touch: true)
  hurry_until(tab, "Flood 1 is at its crest: 3.2 m")
  wait(13s)
  tab.tap(css(".spare:first-of-type"))
  wait(200ms)
  for (width, height, least_height) in phones {
    tab.resize(width, height)
    expect forecast(tab) == "Flood 1 is at its crest: 3.2 m"
    expect yard(tab) == "60 boulders, 12 on the way"
    expect tab.bounding_box(css(".plan")).height >= least_height
    expect_half_clear(tab)
    expect_all_whole(tab, width, height)
  }
}

const other_windows: List<(Int, Int, F64)> = [
  (320, 454, 262.0), (360, 520, 340.0), (360, 560, 204.0), (360, 640, 284.0), (412, 780, 420.0),
  (540, 600, 225.0), (600, 900, 524.0), (568, 320, 140.0), (640, 360, 180.0), (750, 342, 162.0),
  (802, 293, 113.0), (932, 380, 193.0), (1100, 450, 263.0), (834, 600, 309.0), (834, 1100, 809.0),
  (1000, 660, 369.0), (1366, 657, 343.0), (380, 740, 380.0), (900, 410, 223.0), (840, 700, 409.0),
  (1280, 720, 406.0),
]

// A yard that's `well_stocked` has the longest figures, and Rock has the longest hint.
type Scene = new_game | waiting | well_stocked(Tool)

fn open_scene(scene: Scene, has_touch: Bool) -> BrowserTab {
  tab = open_undrawn(has_touch: has_touch)
  if scene == :new_game {
    tab.click("Pause")
    return tab
  }

  open_save(tab, if scene == :waiting { tried_twice() } else { well_stocked() })
  tab.click("Dismiss")
  if scene is :well_stocked(tool) {
    // This leaves the longest of the bridges' states under the longest of their names.
    tab.click(role(:tab, "Shingle Reach"))
    click_at(tab, :cut(:shingle, 8.0))
    expect tab.texts(css(".state")) == ["Closed: a gap is too long to span"]
    tab.click(tool.label)
  } else {
    for button in ["Rock", "Change", "Try this flood again", "Go back"] { tab.click(button) }
  }

  wait(200ms)
  tab
}

test "in any window, half the picture is clear, and no control or figure is cut off or covered" {
  set_time_limit(15m)
  scene = each(Scene.new_game, :waiting, :well_stocked(:pier), :well_stocked(:rock))
  tab = open_scene(scene, each(true, false))
  for (width, height, least_height) in phones + other_windows {
    tab.resize(width, height)
    expect scene is not :well_stocked(_) or yard(tab) == "132 boulders, 180 on the way"
    expect_half_clear(tab)
    expect_all_whole(tab, width, height)
    expect tab.bounding_box(css(".plan")).height >= least_height
    if tab.is_visible(css(".fold")) {
      unfold(tab)
      expect_all_whole(tab, width, height)
      tab.click("More controls")
    }
  }
}

test "on a phone, no notice covers the layer's switch or its views, and the inspection fits" {
  set_time_limit(8m)
  (width, height) = each((380, 740), (360, 640), (600, 900), (640, 360), (900, 410))
  tab = open_undrawn()
  tab.resize(width, height)
  open_save(tab, tried_twice())
  unfold(tab)
  tab.click("Change")
  tab.click("Try this flood again")
  tab.click("Go back")
  wait(200ms)

  legend = tab.bounding_box(css(".legend"))
  expect tab.count(css(".toast")) == 1 and not tab.bounding_box(css(".toast")).overlaps(legend)
  expect tab.is_visible("Flood 1 waits for you")
  expect_all_whole(tab, width, height)

  tab.click("Deepest digging")
  expect not tab.is_checked("Deepest digging")
  tab.click("Inspect flood 1")
  expect not tab.overflows_horizontally(css(".piers"))
  tab.click("Willow Island 40 m")
  expect tab.count(css("dialog[open]")) == 0 and in_the_cut(tab) == "Willow Island"
}
