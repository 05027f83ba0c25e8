import ../model/bed { Bed, flat_bed }
import ../model/grid { Cell }
import ../model/riprap
import ../model/valley

// Places are in tenths of a cell, and reach past the north and upstream edges.
type Tenths = Int where -40 <= it <= 120

const corner = grid.cells_within(0, 0, 20, 20)

fn enclosed_by(order: Order) -> List<Cell> {
  outline = outline_of(order, Survey {}) else panic("a tool has an outline")
  corner.filter(cell => outline.distance_to(valley.middle_of(cell)) <= 0)
}

fn has_rock(ground: Bed, cell: Cell) -> Bool { ground.count(:rock, cell) > 0 }

test "the circle reaches 5.2 m, so beside a load it encloses two cells that have rock" {
  var ground = flat_bed()
  ground.quarry(12)
  _ = riprap.drop_load(edit ground, vec2(80, 33), [])
  outline = outline_of(:lift_rock(vec2(82.7, 33)), Survey {}) else panic("a tool has an outline")
  expect outline.distance_to(vec2(82.7, 35.6)).is_near(0, 0.001)

  enclosed = grid.cells_within(75, 28, 10, 10)
    .filter(cell => has_rock(ground, cell) and outline.distance_to(valley.middle_of(cell)) <= 0)
  expect enclosed == [grid.cell_at(80, 32), grid.cell_at(80, 33)]
  expect riprap.lift(edit ground, vec2(82.7, 33)) == 4
  expect enclosed.all(cell => not has_rock(ground, cell))
}

test "the Lift tool takes rock from just the cells that its circle encloses" (
  x: Tenths,
  y: Tenths,
) {
  at = vec2(F32(x), F32(y)) / 10
  var ground = flat_bed()
  ground.quarry(400)
  for cell in corner { ground.drop_boulder(cell) }
  _ = riprap.lift(edit ground, at)
  expect corner.filter(cell => not has_rock(ground, cell)) == enclosed_by(:lift_rock(at))
}

test "a heap of rock spreads over just the cells that its circle encloses" (x: Tenths, y: Tenths) {
  at = vec2(F32(x), F32(y)) / 10
  var ground = flat_bed()
  ground.quarry(72)
  for _ in 0..6 { _ = riprap.drop_load(edit ground, at, []) }
  expect corner.filter(cell => has_rock(ground, cell)) == enclosed_by(:drop_rock(at))
}
