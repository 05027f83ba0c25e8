import test_tabs { BrowserTab, TestColor, becomes_true, css, role, wait }
import ./draw/scour { legend_colors }
import ./inspection { having_seen }
import ./model/crossing { Crossing }
import ./model/grid
import ./model/river { push_sand, with_bridges }
import ./saves { sample }
import ./testing/opening { open_river, open_save, open_undrawn, reload }
import ./testing/pixels {
  color_in_cut, color_of, count_down, draw, is_blue, is_brown, is_green, is_pale_stone, is_sandy,
  is_white,
}
import ./testing/playing { play_for, press_label, unfold }
import ./testing/pointing { click_at, hover_at, plan, press_arrows }
import ./world { tried_twice, well_stocked }

with test_tabs

test "a blue river runs between green banks, past a bar of sand" {
  set_time_limit(8m)
  tab = open_river()
  draw(tab)
  expect is_blue(color_of(tab, 25.0, 28.0)) and is_blue(color_of(tab, 80.0, 36.0))
  expect is_green(color_of(tab, 64.0, 49.0)) and is_sandy(color_of(tab, 118.0, 32.0))

  map = tab.bounding_box(css(".overview canvas"))
  expect is_blue(tab.color_at(css(".overview canvas"), map.width * 0.05, map.height * 0.5))
  expect is_green(tab.color_at(css(".overview canvas"), map.width * 0.05, map.height * 0.05))
}

test "trees and houses stand on the banks, and a cart waits where there's no bridge" {
  set_time_limit(8m)
  tab = open_river()
  draw(tab)
  (tree, grass, roof) =
    (color_of(tab, 86.7, 15.4), color_of(tab, 76.0, 15.0), color_of(tab, 107.4, 44.6))
  expect is_green(tree) and tree.r < grass.r - 20 and roof.r > roof.g + 50
  road = color_of(tab, 111.5, 39.3)
  expect is_brown(road) and road.r < road.g + 30

  tab.click("Hurry")
  wait(2500ms)
  draw(tab)
  cart = color_of(tab, 111.5, 39.3)
  expect cart.r > cart.g + 60
}

test "piers are set and removed by clicking, and a deck appears once they're close enough" {
  set_time_limit(8m)
  tab = open_river()
  draw(tab)
  expect tab.texts(css(".state")) == ["Open, on 3 piers"]
  (plank, in_shadow, in_sun) =
    (color_of(tab, 48.0, 25.6), color_of(tab, 52.0, 27.0), color_of(tab, 57.0, 26.0))
  expect plank.r > plank.b + 40 and in_shadow.g < in_sun.g - 25
  expect is_pale_stone(color_of(tab, 46.2, 28.7))

  expect tab.is_checked("Masons build for you")
  click_at(tab, :valley(48.0, 29.0))
  tab.point_at(css("h1"), 1.0, 1.0)
  draw(tab)
  expect not tab.is_checked("Masons build for you")
  expect tab.texts(css(".state")) == ["Closed: a gap is too long to span"]
  expect is_blue(color_of(tab, 48.0, 25.6)) and is_blue(color_of(tab, 45.9, 29.0))

  click_at(tab, :valley(112.0, 17.0))
  expect tab.texts(css("h2")) == ["Heron Bend"] and tab.count(css(".marker.open")) == 0
  click_at(tab, :valley(105.0, 26.0))
  expect tab.texts(css(".state")) == ["Open, on 2 piers"] and tab.count(css(".marker.open")) == 1
  click_at(tab, :valley(100.0, 17.0))
  expect tab.is_visible("There's no room for a pier there.")

  tab.click(role(:tab, "Long Sands"))
  expect tab.texts(css(".state")) == ["Waiting for piers"]
  tab.click("Space piers evenly")
  wait(200ms)
  expect tab.texts(css(".state")) == ["Open, on 3 piers"]
}

test "rock comes out of the yard and lies where it's tipped, until it's lifted" {
  set_time_limit(8m)
  tab = open_river()
  draw(tab)
  bare = color_of(tab, 70.5, 30.5)
  expect tab.texts(css(".yard")) == ["72 boulders"]

  tab.click("Rock")
  click_at(tab, :valley(70.5, 30.5))
  tab.point_at(css("h1"), 1.0, 1.0)
  draw(tab)
  expect tab.texts(css(".yard")) == ["60 boulders"] and color_of(tab, 70.5, 30.5).g < bare.g - 20

  for _ in 0..6 { click_at(tab, :valley(30.0, 25.0)) }
  expect tab.texts(css(".yard")) == ["0 boulders"]
  expect tab.is_visible("The yard is empty. The quarry sends more after each flood.")

  tab.click("Lift")
  click_at(tab, :valley(70.5, 30.5))
  draw(tab)
  expect tab.texts(css(".yard")) == ["12 boulders"] and color_of(tab, 70.5, 30.5).g > bare.g - 20
}

test "the Lift tool's circle encloses the rock that a click takes" {
  set_time_limit(8m)
  tab = open_river()
  tab.click("Pause")
  tab.click("Rock")

  // The keys aim exactly. A click is rounded to a pixel, which changes how the load settles.
  press_arrows(tab, 80 - 48, "left", "right")
  press_arrows(tab, 33 - 29, "up", "down")
  tab.press("enter")
  for site in ["Heron Bend", "Miller's Ford"] { tab.click(role(:tab, site)) }
  wait(2s)
  draw(tab)
  middles = [(80.5, 32.5), (80.5, 33.5), (79.5, 32.5), (79.5, 33.5)]
  bare = middles.map(((x, y)) => color_of(tab, x, y))

  tab.click("Lift")
  hover_at(tab, :valley(82.7, 33.0))
  draw(tab)
  is_tinted = List.filled_by(4, k => color_of(tab, middles[k].0, middles[k].1).r > bare[k].r + 10)
  expect is_tinted == [true, true, false, false]

  click_at(tab, :valley(82.7, 33.0))
  expect tab.texts(css(".yard")) == ["64 boulders"]
}

test "the cut shows the water, the sand and the footings, and takes clicks too" {
  set_time_limit(8m)
  tab = open_river()
  tab.click("Pause")
  draw(tab)
  expect tab.count(css(".spare")) == 3
  expect is_blue(color_in_cut(tab, 32.5, 0.4)) and is_sandy(color_in_cut(tab, 32.5, -1.5))
  expect is_brown(color_in_cut(tab, 32.5, 5.3)) and color_in_cut(tab, 29.0, -2.1).r < 90

  tab.click(css(".spare:last-of-type"))
  draw(tab)
  rock = color_in_cut(tab, 36.0, 0.0)
  expect tab.texts(css(".yard")) == ["60 boulders"] and rock.b > rock.g

  click_at(tab, :cut(:ford, 28.0))
  draw(tab)
  expect tab.count(css(".spare")) == 2 and is_sandy(color_in_cut(tab, 29.0, -2.1))

  // A new pier has the whole depth of its footing to spare.
  click_at(tab, :cut(:ford, 28.0))
  expect tab.texts(css(".spare"))[1] == "2.1 m to spare"
}

test "a right click on a pier leaves it standing" {
  set_time_limit(8m)
  tab = open_river()
  hover_at(tab, :valley(48.0, 29.0))
  tab.right_click(css(plan))
  wait(200ms)
  expect tab.texts(css(".state")) == ["Open, on 3 piers"]
}

test "sliding off a pier's label to cancel the press leaves the pier standing" {
  set_time_limit(8m)
  tab = open_river()
  tab.hover(css(".spare:nth-of-type(2)"))
  tab.pointer_down()
  hover_at(tab, :cut(:ford, 28.0))
  tab.pointer_up()
  wait(200ms)
  expect tab.texts(css(".state")) == ["Open, on 3 piers"]
}

test "the pointer shows where a pier would go, and rock goes in with a splash" {
  set_time_limit(8m)
  tab = open_river()
  tab.click("Pause")
  draw(tab)
  (before, calm) = (color_of(tab, 110.0, 18.0), color_of(tab, 72.1, 33.0))
  hover_at(tab, :valley(95.0, 18.0))
  draw(tab)
  expect color_of(tab, 110.0, 18.0).r > before.r + 30

  tab.click("Pause")
  tab.click("Rock")
  click_at(tab, :valley(70.0, 33.0))
  tab.point_at(css("h1"), 1.0, 1.0)
  draw(tab)
  expect color_of(tab, 72.1, 33.0).r > calm.r + 50
}

// What shows on a ring around a place, in the middle of each quarter, clockwise from the top. A "+"
// is bright, a "-" is dark, and a "." is neither.
fn ring_at(tab: BrowserTab, x: F64, y: F64) -> Text {
  [(1.84, -1.84), (1.84, 1.84), (-1.84, 1.84), (-1.84, -1.84)]
    .map(((across, down)) => {
      color = color_of(tab, x + across, y + down)
      if color.r > 235 and color.b < 110 {
        Text("+")
      } else if color.r < 30 and color.b < 55 {
        "-"
      } else {
        "."
      }
    })
    .join("")
}

test "a ring marks each load's place and runs out with its time, and the splash comes as it lands" {
  set_time_limit(8m)
  tab = open_river()
  tab.click("Pause")
  press_label(tab, :ford, 1)
  tab.click("Bring the flood")
  wait(200ms)
  tab.click("Pause")
  press_label(tab, :ford, 3)
  draw(tab)
  expect ring_at(tab, 45.5, 36.0) == "++++" and ring_at(tab, 45.5, 22.0) == "...."

  // A later load in the same place doesn't hide the time of the first.
  play_for(tab, 1300ms)
  for k in [2, 3] { press_label(tab, :ford, k) }
  draw(tab)
  expect ring_at(tab, 45.5, 36.0) == "-+++" and ring_at(tab, 45.5, 29.0) == "++++"
  play_for(tab, 2500ms)
  draw(tab)
  expect ring_at(tab, 45.5, 36.0) == "---+" and ring_at(tab, 45.5, 29.0) == "--++"

  play_for(tab, 2400ms)
  draw(tab)
  expect ring_at(tab, 45.5, 29.0) == "----"
  calm = color_of(tab, 43.5, 29.0)
  play_for(tab, 400ms)
  draw(tab)
  expect ring_at(tab, 45.5, 29.0) == "...." and ring_at(tab, 45.5, 36.0) == "...."
  expect color_of(tab, 43.5, 29.0).b > calm.b + 50
}

test "the countdown to a flood can be paused and hurried" {
  set_time_limit(8m)
  tab = open_river()
  expect tab.texts(css(".forecast")) == ["Flood 1 in 30 s, to 3.2 m"]
  tab.click("Pause")
  wait(3s)
  expect tab.texts(css(".forecast")) == ["Flood 1 in 30 s, to 3.2 m"]
  tab.click("Hurry")
  wait(2s)
  expect tab.texts(css(".forecast")) == ["Flood 1 in 24 s, to 3.2 m"]
}

test "a flood turns the river brown, covers the meadow, and stops all work but tipping rock" {
  set_time_limit(8m)
  tab = open_river()
  draw(tab)
  (meadow, deck) = (color_of(tab, 30.0, 45.5), color_of(tab, 48.0, 25.6))
  tab.click("Bring the flood")
  wait(12s)
  draw(tab)
  expect tab.texts(css(".forecast")) == ["Flood 1 is at its crest: 3.2 m"]
  expect is_brown(color_of(tab, 25.0, 28.0))
    and is_green(meadow)
    and not is_green(color_of(tab, 30.0, 45.5))
  expect color_of(tab, 48.0, 25.6).r < deck.r - 8

  // There's white water at the nose of a pier, and none in the open river.
  expect count_down(tab, 44.8, 34.5, 15, is_white) >= 2
    and count_down(tab, 20.0, 34.5, 15, is_white) == 0

  click_at(tab, :valley(48.0, 29.0))
  expect tab.is_visible("That has to wait for low water. In a flood, you can only drop rock.")
  tab.click("Rock")
  click_at(tab, :valley(45.0, 29.0))
  expect tab.texts(css(".state")) == ["Open, on 3 piers"]
    and tab.texts(css(".yard")) == ["60 boulders, 12 on the way"]
}

test "an undermined pier falls, takes its deck with it, and is announced" {
  set_time_limit(8m)
  tab = open_river()
  click_at(tab, :valley(112.0, 18.0))
  click_at(tab, :valley(112.0, 26.0))
  draw(tab)
  expect not is_brown(color_of(tab, 112.0, 31.0)) and tab.count(css(".marker.open")) == 2
  tab.click("Bring the flood")
  tab.click("Hurry")
  expect becomes_true(10s, () => tab.count(css(".spare.close")) == 1)
  expect tab.count(css(".marker.close")) == 1
  expect becomes_true(10s, () => tab.is_visible("A pier has fallen at Heron Bend."))
  expect tab.texts(css(".state")) == ["Closed: a gap is too long to span"]

  expect tab.count(css(".marker.struck")) == 1

  tab.click("Hurry")
  wait(1500ms)
  draw(tab)
  expect [120.0, 122.0, 124.0, 126.0].sum(x => count_down(tab, x, 20.0, 50, plank => plank.r < 100))
    == 0
  (water, wreck) = (color_of(tab, 112.0, 31.0), color_of(tab, 110.8, 26.0))
  expect wreck.r - wreck.b < 35 < water.r - water.b and tab.count(css(".marker.open")) == 1
}

test "a timber deck falls as brown planks, and stone arches as pale blocks" {
  set_time_limit(8m)
  site = each(Crossing.ford, Crossing.bend)
  var save = saves.Save { ..sample(), river: with_bridges([site]) }
  row = save.river.bridge(site).piers[1].row
  push_sand(edit save.river, grid.cell_at(site.column - 3, row), :upstream, 2600)
  tab = open_river()
  open_save(tab, saves.write(save))
  draw(tab)
  (planks, blocks) = pieces_below(tab, site.column, row)
  expect planks == 0

  tab.click("Pause")
  wait(1200ms)
  tab.click("Pause")
  draw(tab)
  (more_planks, more_blocks) = pieces_below(tab, site.column, row)
  expect if site.deck == :timber {
    more_planks >= 3
  } else {
    more_planks == 0 and more_blocks >= blocks + 10
  }
}

// How many places are dark brown, and how many pale, in the water just downstream of a pier.
fn pieces_below(tab: BrowserTab, column: Int, row: Int) -> (Int, Int) {
  colors = List.filled_by(5 * 30, k => {
    color_of(tab, F64(column + 3 + k / 30), F64(row) - 6.0 + F64(k % 30) * 0.3)
  })

  (colors.count(color => is_brown(color) and color.r < 130), colors.count(is_pale_stone))
}

// Gives these bridges even piers and no rock, and hurries a flood down on them.
fn flood_bare(tab: BrowserTab, sites: [Crossing]) {
  for site in sites {
    tab.click(role(:tab, site.title))
    tab.click("Space piers evenly")
  }

  tab.click("Bring the flood")
  tab.click("Hurry")
}

test "a pier that falls while another's notice is showing is announced next" {
  set_time_limit(8m)
  tab = open_river()
  flood_bare(tab, [:bend, :narrows])
  expect becomes_true(10s, () => tab.is_visible("A pier has fallen at Heron Bend."))
  expect becomes_true(4s, () => tab.count(css(".marker.struck")) == 2)
  expect tab.is_visible("A pier has fallen at Heron Bend.")
  expect becomes_true(4s, () => tab.is_visible("A pier has fallen at The Narrows."))
}

test "just the bridges that lose a pier are named, in one notice at a time" {
  set_time_limit(8m)
  tab = open_river()
  flood_bare(tab, Crossing.all)
  var notices = ""
  for _ in 0..28 {
    wait(500ms)
    showing = tab.texts(css(".toast"))
    expect showing.size <= 1
    notices.add(showing.join(""))
  }

  expect tab.count(css(".marker.struck")) >= 2
  for site in Crossing.all {
    is_struck = tab.texts(css(".marker.struck")).has("{Int(site) + 1}")
    expect notices.contains(site.title) == is_struck
  }
}

test "after a flood the bed looks innocent, but the layer shows how deep it was dug" {
  set_time_limit(8m)
  tab = open_river()
  draw(tab)
  expect is_blue(color_of(tab, 45.0, 37.5))
  tab.click("Bring the flood")
  tab.click("Hurry")
  wait(17s)
  tab.click("Pause")
  draw(tab)
  expect tab.texts(css(".yard")) == ["96 boulders"]
  expect tab.has_text(
    css(".toast"),
    "Flood 1 has passed. 1 of 7 bridges stood. Unseen, the river dug to within ",
  )
  expect tab.has_text(css(".toast"), " cm of a footing at Miller's Ford.")
  dug = color_of(tab, 45.0, 37.5)
  expect dug.r > dug.b + 60 and is_blue(color_of(tab, 80.0, 36.0))

  // The flood has left dark stones along the top of the sand.
  along_the_bed =
    List.filled_by(60, k => color_in_cut(tab, 30.5 + F64(k) * 0.07, -0.7 - F64(k % 6) * 0.12))
  expect along_the_bed.count(color => color.r < 140 and (color.r - color.b).abs() < 35) >= 3

  hatching = color_in_cut(tab, 37.6, -1.0)
  expect hatching.r > hatching.b + 110

  tab.click("Deepest digging")
  draw(tab)
  expect is_blue(color_of(tab, 45.0, 37.5)) and color_in_cut(tab, 37.6, -1.0).b > hatching.b + 20

  tab.click("Ledger")
  expect tab.texts(css(".floods tbody td")) == ["1", "3.2 m", "1", "0", "1"]

  // The layer outlasts a reload.
  reload(tab)
  draw(tab)
  kept = color_of(tab, 45.0, 37.5)
  expect [kept.r - dug.r, kept.g - dug.g, kept.b - dug.b].all(change => change.abs() < 20)
}

// Which of the legend's colors a pixel is most like, counting from 1.
fn band_of(color: TestColor, legend: [u32]) -> Int? {
  distances = legend.map(band => {
    (r, g, b) = (Int(band >> 16), Int((band >> 8) & 255), Int(band & 255))
    (r - color.r).pow(2) + (g - color.g).pow(2) + (b - color.b).pow(2)
  })

  (try distances.find(try distances.min())) + 1
}

test "ground that has been dug is drawn in the color that the legend gives for its depth" {
  set_time_limit(8m)
  patches = [(10, 400), (18, 600), (26, 1400), (34, 1700), (60, 2200), (68, 2700), (76, 3100)]
  var save = sample()
  for (x, millimeters) in patches {
    for cell in grid.cells_within(x - 3, 27, 6, 6) {
      push_sand(edit save.river, cell, :north, millimeters)
      push_sand(edit save.river, cell - grid.columns, :south, millimeters)
    }
  }

  tab = open_river()
  open_save(tab, saves.write(save))
  draw(tab)
  expect tab.texts(css(".legend p")) == ["0.5 3 m"]
  shown = patches.map(((x, _)) => color_of(tab, F64(x), 30.0))

  tab.click("Deepest digging")
  draw(tab)
  bare = patches.map(((x, _)) => color_of(tab, F64(x), 30.0))
  bands = List.filled_by(patches.size, k => if shown[k] == bare[k] {
    none
  } else {
    band_of(shown[k], legend_colors())
  })

  expect bands == [none, 1, 2, 3, 4, 5, 6]
}

test "the latest flood and the change are each drawn in the colors of their legend" {
  set_time_limit(8m)
  patches = [
    (8, 900, 1099), (15, 900, 1100), (22, 900, 701), (29, 900, 700), (36, 0, 700), (60, 1800, 400),
    (67, 100, 2700), (74, 3000, 0),
  ]
  digs = patches.flat_map(((x, earlier, latest)) => {
    grid.cells_within(x - 3, 27, 6, 6).map(cell => (cell, earlier, latest))
  })

  var save = sample()
  save.inspector = having_seen(save.river, digs)
  tab = open_river()
  open_save(tab, saves.write(save))

  // This river has never been dug, so "All floods" leaves it bare.
  draw(tab)
  bare = patches.map(((x, _, _)) => color_of(tab, F64(x), 30.0))
  changes = legend_colors(selector: ".bands.deeper") + legend_colors(selector: ".bands.less")
  for (name, legend, expected) in [
    ("Latest flood", legend_colors(), [2, 2, 1, 1, 1, 0, 5, 0]),
    ("Change", changes, [0, 1, 0, 5, 2, 7, 4, 8]),
  ] {
    tab.click(name)
    draw(tab)
    for k, (x, _, _) in patches {
      shown = color_of(tab, F64(x), 30.0)
      expect (if shown == bare[k] { 0 } else { band_of(shown, legend) }) == expected[k]
    }
  }
}

test "the ledger's columns add up" {
  set_time_limit(8m)
  tab = open_river()
  tab.click("Rock")
  click_at(tab, :valley(70.0, 30.0))
  wait(1s)
  tab.click("Pause")
  tab.click("Ledger")
  cells = tab.texts(css(".grains tbody td"))
  sand = cells[1..5].map(text => text.replace(",", "").to_int() else panic("it isn't a number"))
  expect cells[0] == "Buckets of sand" and sand.all(count => count > 0)
  expect sand[0] + sand[1] - sand[2] == sand[3] and sand[0] > sand[1] * 100
  expect cells[10..] == ["Boulders", "0", "12", "0", "12"]
  expect tab.is_visible("No flood has passed yet.")
}

test "the keys pick tools, move along the river and bring a flood, and the game can start over" {
  set_time_limit(8m)
  tab = open_river()
  for key in ["2", "a", "d", "d", "f"] { tab.press(key) }
  wait(200ms)
  expect tab.attribute("Rock", "aria-pressed") == "true" and tab.texts(css("h2")) == ["The Narrows"]
  expect tab.texts(css(".forecast")) == ["Flood 1 is rising: 1.0 m"]

  tab.press("l")
  tab.click("Start over")
  tab.click("Start a new game")
  wait(200ms)
  expect tab.texts(css(".forecast")) == ["Flood 1 in 30 s, to 3.2 m"]
  tab.click("How to play")
  wait(2s)
  expect tab.is_visible("Keep seven bridges up through seven floods")
  expect tab.has_text(css("dialog"), "so whatever you did after that is lost.")
  expect tab.has_text(css("dialog"), "In a flood, a load takes five seconds to come")
  for words in ["Inspect the flood", "Try it again", "Change", "Try this flood again"] {
    expect tab.has_text(css("dialog"), words)
  }

  tab.click("Close")
  expect tab.texts(css(".forecast")) == ["Flood 1 in 30 s, to 3.2 m"]
}

test "a pier can be removed with the keyboard alone" {
  set_time_limit(8m)
  tab = open_river()

  // The first press only shows where the tool is aimed, which is at the middle of the bridge.
  tab.press_in(css(plan), "enter")
  wait(200ms)
  expect tab.texts(css(".state")) == ["Open, on 3 piers"]
  tab.press("enter")
  wait(200ms)
  expect tab.texts(css(".state")) == ["Closed: a gap is too long to span"]
}

test "the keyboard zooms, and can't aim outside the valley" {
  set_time_limit(8m)
  tab = open_river()
  for key in ["=", "="] { tab.press_in(css(plan), key) }
  expect tab.is_disabled("Zoom in")
  tab.press("-")
  expect tab.is_enabled("Zoom in")

  press_arrows(tab, -64, "left", "right")
  press_arrows(tab, 81, "left", "right")
  expect tab.texts(css("h2")) == ["Heron Bend"]
}

test "the widest view is named for what it shows" {
  set_time_limit(8m)
  tab = open_river()
  expect tab.is_enabled("Zoom out") and not tab.is_visible("Show all")
  tab.click("Zoom in")
  tab.click("Widest view")
  expect tab.is_disabled("Zoom out") and tab.is_enabled("Zoom in")
}

// What the page says of the chosen bridge, where its piers are, and how much rock is left.
fn readings(tab: BrowserTab) -> (List<Text>, List<F64>) {
  (tab.texts(css("h2, .state, .yard")), tab.bounding_boxes(css(".spare")).map(box => box.x))
}

test "each tool does the same from the keyboard as it does with a click in that place" {
  set_time_limit(8m)
  (by_mouse, by_keys) = (open_river(), open_river())
  for tab in [by_mouse, by_keys] { tab.press("p") }
  var aim = (48, 29)
  for (tool, x, y) in [
    ("1", 48, 22), ("1", 50, 24), ("2", 21, 33), ("3", 21, 33), ("1", 112, 18), ("2", 109, 18),
  ] {
    before = readings(by_mouse)
    by_mouse.press(tool)
    click_at(by_mouse, :valley(F64(x), F64(y)))

    by_keys.press(tool)
    press_arrows(by_keys, x - aim.0, "left", "right")
    press_arrows(by_keys, y - aim.1, "up", "down")
    by_keys.press("space")
    wait(200ms)
    aim = (x, y)
    expect readings(by_keys) == readings(by_mouse) and readings(by_mouse) != before
  }
}

test "the page fits a phone" {
  set_time_limit(8m)
  tab = open_river()
  tab.resize(380, 740)
  unfold(tab)
  for part in [".controls", ".toolbar", ".legend", ".cut"] {
    box = tab.bounding_box(css(part))
    expect box.x + box.width <= 380.0 and box.y + box.height <= 740.0
  }

  expect tab.bounding_box(css(plan)).height > 330.0
}

test "on a phone the new controls fit, and no notice covers the layer's switch or its views" {
  set_time_limit(8m)
  (width, height) = each((380, 740), (360, 640), (600, 900), (640, 360), (900, 410))
  tab = open_undrawn()
  tab.resize(width, height)
  open_save(tab, tried_twice())
  unfold(tab)
  tab.click("Change")
  tab.click("Try this flood again")
  tab.click("Go back")
  wait(200ms)

  legend = tab.bounding_box(css(".legend"))
  expect tab.count(css(".toast")) == 1 and not tab.bounding_box(css(".toast")).overlaps(legend)
  expect tab.is_visible("Flood 1 waits for you")
  parts = tab.bounding_boxes(css(".legend, .aftermath, .toolbar, .zoom"))
  for k, box in parts {
    expect box.x + box.width <= F64(width) and not parts[..k].any(other => other.overlaps(box))
  }

  tab.click("Deepest digging")
  expect not tab.is_checked("Deepest digging")
  tab.click("Inspect flood 1")
  expect not tab.overflows_horizontally(css(".piers"))
  tab.click("Willow Island 40 m")
  expect tab.count(css("dialog[open]")) == 0 and tab.texts(css("h2")) == ["Willow Island"]
}

test "the toolbar fits with hundreds of boulders on the way" {
  set_time_limit(8m)
  tab = open_undrawn()
  open_save(tab, well_stocked())
  tab.click("Rock")
  for (width, height) in [(380, 740), (360, 640), (640, 360), (900, 410), (840, 700), (1280, 720)] {
    tab.resize(width, height)
    expect tab.texts(css(".yard")) == ["132 boulders, 180 on the way"]
    expect not tab.overflows_horizontally(css(".yard"))
    parts = tab.bounding_boxes(css(".aftermath, .toolbar, .zoom"))
    for k, box in parts {
      expect box.x + box.width <= F64(width) and not parts[..k].any(other => other.overlaps(box))
    }
  }
}

test "the map takes the camera to a crossing, and so does a drag" {
  set_time_limit(8m)
  tab = open_river()
  expect tab.texts(css("h2")) == ["Miller's Ford"]
  tab.click(role(:tab, "Willow Island"))
  wait(1500ms)
  draw(tab)
  box = tab.bounding_box(css(plan))
  expect tab.texts(css("h2")) == ["Willow Island"]
  expect not is_blue(tab.color_at(css(plan), box.width / 2.0 + 60.0, box.height / 2.0))
  expect is_blue(tab.color_at(css(plan), box.width / 2.0 + 90.0, box.height * 0.25))

  tab.point_at(css(plan), 200.0, 200.0)
  tab.pointer_down()
  tab.point_at(css(plan), 650.0, 200.0)
  tab.pointer_up()
  expect tab.texts(css("h2")) == ["The Narrows"]
}

test "the picture comes back after the GPU has been lost" {
  set_time_limit(8m)
  tab = open_river()
  tab.lose_gpu(missing_for: 3s)
  expect becomes_true(4s, () => tab.is_visible("This page needs WebGPU."))
  wait(4s)
  draw(tab)
  expect is_blue(color_of(tab, 25.0, 28.0)) and not tab.is_visible("This page needs WebGPU.")
}
