import test_tabs { BrowserTab, TestColor, css, role, wait }
import ../model/crossing { Crossing }
import ../model/grid
import ../saves
import ../testing/opening { open_river, open_save, open_undrawn, saved_game }
import ../testing/pixels { color_in_cut, is_blue, is_brown, is_sandy, redraw }
import ../testing/playing { hurry_until, open_in_flood, press_label }
import ../testing/pointing { click_at, cut_canvas, hover_at }
import ../testing/reading { expect_apart, yard }
import ../testing/saved_games { unevenly_built }

with test_tabs

// The colors down a line in the cut at Crooked Mile, 5 cm apart, from 60 cm above the plane of the
// valley to 2.3 m below it. That cut shows rows 11 to 45.
fn colors_down(tab: BrowserTab, row: F64) -> List<TestColor> {
  box = tab.bounding_box(css(cut_canvas))
  List.filled_by(
    58,
    k => tab.color_at(
      css(cut_canvas),
      (row - 11.0) / 34.0 * box.width,
      (6.4 + F64(k) * 0.05) / 12.5 * box.height,
    ),
  )
}

// What lies there from the top down, leaving out the water and whatever is under 15 cm thick.
fn strata_at(tab: BrowserTab, row: F64) -> List<Text> {
  names = colors_down(tab, row).map(color => {
    is_outline = 130 > color.r > color.g + 15 > color.b + 30
    if color.b > color.r > color.g {
      Text("bare rock")
    } else if color.r >= color.g >= color.b > 185 or is_outline {
      "buried rock"
    } else if color.r > 150 and color.r > color.b + 30 {
      "sand"
    } else {
      ""
    }
  })

  var strata = List<Text>()
  for k in 2..names.size {
    is_thick = names[k - 2..k].all(name => name == names[k])
    if is_thick and names[k] != "" and strata.last() != names[k] { strata.push(names[k]) }
  }

  strata
}

test "the cut shows fresh rock on top of the bed, and buried rock under the sand" {
  set_time_limit(15m)
  undrawn = open_in_flood(10s)
  press_label(undrawn, :crooked, 2)
  hurry_until(undrawn, "Flood 2 in")

  tab = open_river()
  tab.resize(1000, 660)
  hurry_until(tab, "Flood 2 in 3 s")
  press_label(tab, :crooked, 1)
  for _ in 0..2 {
    redraw(tab)
    expect strata_at(tab, 23.1) == ["bare rock", "sand"]
    expect strata_at(tab, 33.4)[..2] == ["sand", "buried rock"]
    tab.click("Deepest digging")
  }

  press_label(tab, :crooked, 2)
  redraw(tab)
  expect strata_at(tab, 33.4)[..3] == ["bare rock", "sand", "buried rock"]
}

test "with a pier every 8 m, no two labels overlap, and the second tips rock at the second pier" {
  set_time_limit(10m)
  (width, height, has_touch) = each((834, 1100, false), (1280, 720, false), (320, 568, true))
  tab = open_undrawn(has_touch: has_touch)
  tab.resize(width, height)
  tab.click("Pause")
  tab.click(role(:tab, "Willow Island"))
  for k in 1..=8 { click_at(tab, :cut(:island, F64(k * 8))) }
  expect tab.texts(css(".spare b")) == List.filled(8, Text("2.0 m"))

  second = css(".spare:nth-of-type(2)")
  box = tab.bounding_box(second)
  tab.point_at(second, box.width / 2.0, box.height / 2.0)
  if has_touch { tab.tap(second) } else { tab.click(second) }
  wait(200ms)
  expect yard(tab) == "60 boulders"
  expect_apart(tab, ".spare")

  // The flood's save shows where the rock went. The pier at 16 m is between rows 16 and 17.
  tab.click("Bring the flood")
  wait(200ms)
  bed = saved_game(tab).state.river.bed
  expect grid.cells_within(236, 15, 3, 4).sum(cell => bed.count(:rock, cell)) == 12

  hurry_until(tab, "Flood 2 in")
  expect tab.count(css(".result")) >= 2
  expect_apart(tab, ".spare")
}

test "in any window, each label is whole, in line with its pier, and clear of the others" {
  set_time_limit(10m)
  saved = unevenly_built(each(4, 5, 7))
  river = (saves.read(saved) else panic("the save should be readable")).state.river
  tab = open_undrawn(has_touch: each(false, true))
  open_save(tab, saved)
  tab.click("Dismiss")
  for site in Crossing.all {
    tab.click(role(:tab, site.title))
    for (width, height) in [
      (320, 568), (375, 553), (480, 800), (600, 900), (568, 320), (667, 331), (844, 340),
      (834, 1100), (1000, 660), (1280, 720), (1920, 1080),
    ] {
      tab.resize(width, height)
      expect_apart(tab, ".spare")
      expect not tab.overflows_horizontally(css(".spare"))
      (cut, labels) = (tab.bounding_box(css(".cut")), tab.bounding_boxes(css(".spare")))
      for k, pier in river.bridge(site).piers {
        (label, share) =
          (labels[k], F64(pier.row - site.north + 3) / F64(site.south - site.north + 6))
        expect (label.x + label.width / 2.0).is_near(cut.x + share * cut.width, 1.0)
        expect cut.x <= label.x and label.x + label.width <= cut.x + cut.width
        expect cut.y <= label.y and label.y + label.height <= cut.y + cut.height
      }
    }
  }
}

test "the cut shows the water, the sand and the footings, and takes clicks too" {
  set_time_limit(8m)
  tab = open_river()
  tab.click("Pause")
  redraw(tab)
  expect tab.count(css(".spare")) == 3
  expect is_blue(color_in_cut(tab, 32.5, 0.4)) and is_sandy(color_in_cut(tab, 32.5, -1.5))
  expect is_brown(color_in_cut(tab, 32.5, 5.3)) and color_in_cut(tab, 29.0, -2.1).r < 90

  tab.click(css(".spare:last-of-type"))
  redraw(tab)
  rock = color_in_cut(tab, 36.0, 0.0)
  expect yard(tab) == "60 boulders" and rock.b > rock.g

  click_at(tab, :cut(:ford, 28.0))
  redraw(tab)
  expect tab.count(css(".spare")) == 2 and is_sandy(color_in_cut(tab, 29.0, -2.1))

  // A new pier has the whole depth of its footing to spare.
  click_at(tab, :cut(:ford, 28.0))
  expect tab.texts(css(".spare"))[1] == "2.1 m to spare"
}

test "sliding off a pier's label to cancel the press leaves the pier standing" {
  set_time_limit(8m)
  tab = open_river()
  tab.hover(css(".spare:nth-of-type(2)"))
  tab.pointer_down()
  hover_at(tab, :cut(:ford, 28.0))
  tab.pointer_up()
  wait(200ms)
  expect tab.texts(css(".state")) == ["Open, on 3 piers"]
}

test "a click in the cut sets a pier in the nearest place with room, and lifts no rock from bare sand" {
  set_time_limit(8m)
  tab = open_river()
  tab.click("Pause")
  tab.click(role(:tab, "Heron Bend"))
  for meters in [16.0, 20.0, 50.0] { click_at(tab, :cut(:bend, meters)) }
  expect tab.texts(css(".state")) == ["Closed: a gap is too long to span"]

  tab.click("Lift")
  click_at(tab, :cut(:bend, 34.0))
  expect tab.is_visible("There's no rock there to lift.") and yard(tab) == "72 boulders"

  // The flood's save shows where the piers are.
  tab.click("Bring the flood")
  wait(200ms)
  piers = saved_game(tab).state.river.bridge(:bend).piers
  expect piers.map(pier => Place { site: :bend, row: pier.row }.meters()) == [16, 24, 44]
}
