import test_tabs { css, role, wait }
import ../model/bed { Bed, flat_bed }
import ../model/grid { Cell }
import ../model/riprap
import ../model/valley
import ../testing/opening { open_river }
import ../testing/pixels { color_in_plan, redraw }
import ../testing/pointing { click_at, hover_at, press_arrows }
import ../testing/reading { yard }

// Places are in tenths of a cell, and reach past the north and upstream edges.
type Tenths = Int where -40 <= it <= 120

const corner = grid.cells_within(0, 0, 20, 20)

fn enclosed_by(order: Order) -> List<Cell> {
  outline = outline_of(order, Survey {}) else panic("a tool has an outline")
  corner.filter(cell => outline.distance_to(valley.middle_of(cell)) <= 0)
}

fn has_rock(ground: Bed, cell: Cell) -> Bool { ground.count(:rock, cell) > 0 }

test "the circle reaches 5.2 m, so beside a load it encloses two cells that have rock" {
  var ground = flat_bed()
  ground.quarry(12)
  _ = riprap.drop_load(edit ground, vec2(80, 33), [])
  outline = outline_of(:lift_rock(vec2(82.7, 33)), Survey {}) else panic("a tool has an outline")
  expect outline.distance_to(vec2(82.7, 35.6)).is_near(0, 0.001)

  enclosed = grid.cells_within(75, 28, 10, 10)
    .filter(cell => has_rock(ground, cell) and outline.distance_to(valley.middle_of(cell)) <= 0)
  expect enclosed == [grid.cell_at(80, 32), grid.cell_at(80, 33)]
  expect riprap.lift(edit ground, vec2(82.7, 33)) == 4
  expect enclosed.all(cell => not has_rock(ground, cell))
}

test "the Lift tool takes rock from just the cells that its circle encloses" (
  x: Tenths,
  y: Tenths,
) {
  at = vec2(F32(x), F32(y)) / 10
  var ground = flat_bed()
  ground.quarry(400)
  for cell in corner { ground.drop_boulder(cell) }
  _ = riprap.lift(edit ground, at)
  expect corner.filter(cell => not has_rock(ground, cell)) == enclosed_by(:lift_rock(at))
}

test "a heap of rock spreads over just the cells that its circle encloses" (x: Tenths, y: Tenths) {
  at = vec2(F32(x), F32(y)) / 10
  var ground = flat_bed()
  ground.quarry(72)
  for _ in 0..6 { _ = riprap.drop_load(edit ground, at, []) }
  expect corner.filter(cell => has_rock(ground, cell)) == enclosed_by(:drop_rock(at))
}

test "the Lift tool's circle encloses the rock that a click takes" with test_tabs {
  set_time_limit(8m)
  tab = open_river()
  tab.click("Pause")
  tab.click("Rock")

  // The keys aim exactly. A click is rounded to a pixel, which changes how the load settles.
  press_arrows(tab, 80 - 48, "left", "right")
  press_arrows(tab, 33 - 29, "up", "down")
  tab.press("enter")
  for site in ["Heron Bend", "Miller's Ford"] { tab.click(role(:tab, site)) }
  wait(2s)
  redraw(tab)
  middles = [(80.5, 32.5), (80.5, 33.5), (79.5, 32.5), (79.5, 33.5)]
  bare = middles.map(((x, y)) => color_in_plan(tab, x, y))

  tab.click("Lift")
  hover_at(tab, :valley(82.7, 33.0))
  redraw(tab)
  is_tinted =
    List.filled_by(4, k => color_in_plan(tab, middles[k].0, middles[k].1).r > bare[k].r + 10)
  expect is_tinted == [true, true, false, false]

  click_at(tab, :valley(82.7, 33.0))
  expect yard(tab) == "64 boulders"
}

test "the pointer shows where a pier would go, and rock goes in with a splash" with test_tabs {
  set_time_limit(8m)
  tab = open_river()
  tab.click("Pause")
  redraw(tab)
  (before, calm) = (color_in_plan(tab, 110.0, 18.0), color_in_plan(tab, 72.1, 33.0))
  hover_at(tab, :valley(95.0, 18.0))
  redraw(tab)
  expect color_in_plan(tab, 110.0, 18.0).r > before.r + 30

  tab.click("Pause")
  tab.click("Rock")
  click_at(tab, :valley(70.0, 33.0))
  tab.point_at(css("h1"), 1.0, 1.0)
  redraw(tab)
  expect color_in_plan(tab, 72.1, 33.0).r > calm.r + 50
}
