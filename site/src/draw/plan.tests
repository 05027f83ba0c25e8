import test_tabs { css, wait }
import ../testing/opening { open_river }
import ../testing/pixels {
  color_in_plan, count_down, is_blue, is_brown, is_green, is_sandy, is_white, redraw,
}
import ../testing/pointing { click_at }
import ../testing/reading { forecast, yard }

with test_tabs

test "a blue river runs between green banks, past a bar of sand" {
  set_time_limit(8m)
  tab = open_river()
  redraw(tab)
  expect is_blue(color_in_plan(tab, 25.0, 28.0)) and is_blue(color_in_plan(tab, 80.0, 36.0))
  expect is_green(color_in_plan(tab, 64.0, 49.0)) and is_sandy(color_in_plan(tab, 118.0, 32.0))

  map = tab.bounding_box(css(".overview canvas"))
  expect is_blue(tab.color_at(css(".overview canvas"), map.width * 0.05, map.height * 0.5))
  expect is_green(tab.color_at(css(".overview canvas"), map.width * 0.05, map.height * 0.05))
}

test "trees and houses stand on the banks, and a cart waits where there's no bridge" {
  set_time_limit(8m)
  tab = open_river()
  redraw(tab)
  (tree, grass, roof) = (
    color_in_plan(tab, 86.7, 15.4),
    color_in_plan(tab, 76.0, 15.0),
    color_in_plan(tab, 107.4, 44.6),
  )
  expect is_green(tree) and tree.r < grass.r - 20 and roof.r > roof.g + 50
  road = color_in_plan(tab, 111.5, 39.3)
  expect is_brown(road) and road.r < road.g + 30

  tab.click("Hurry")
  wait(2500ms)
  redraw(tab)
  cart = color_in_plan(tab, 111.5, 39.3)
  expect cart.r > cart.g + 60
}

test "a flood turns the river brown, covers the meadow, and stops all work but tipping rock" {
  set_time_limit(8m)
  tab = open_river()
  redraw(tab)
  (meadow, deck) = (color_in_plan(tab, 30.0, 45.5), color_in_plan(tab, 48.0, 25.6))
  tab.click("Bring the flood")
  wait(12s)
  redraw(tab)
  expect forecast(tab) == "Flood 1 is at its crest: 3.2 m"
  expect is_brown(color_in_plan(tab, 25.0, 28.0))
    and is_green(meadow)
    and not is_green(color_in_plan(tab, 30.0, 45.5))
  expect color_in_plan(tab, 48.0, 25.6).r < deck.r - 8

  // There's white water at the nose of a pier, and none in the open river.
  expect count_down(tab, 44.8, 34.5, 15, is_white) >= 2
    and count_down(tab, 20.0, 34.5, 15, is_white) == 0

  click_at(tab, :valley(48.0, 29.0))
  expect tab.is_visible("That has to wait for low water. In a flood, you can only drop rock.")
  tab.click("Rock")
  click_at(tab, :valley(45.0, 29.0))
  expect tab.texts(css(".state")) == ["Open, on 3 piers"]
    and yard(tab) == "60 boulders, 12 on the way"
}
