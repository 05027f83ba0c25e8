import ../model/bed { Bed, flat_bed }
import ../model/grid { Cell }
import ../model/riprap
import ../model/valley

// Places are in tenths of a cell, and reach past the north and upstream edges.
type Tenths = Int where -40 <= it <= 120

const corner = grid.cells_within(0, 0, 20, 20)

fn enclosed_by(order: Order) -> List<Cell> {
  outline = outline_of(order, Survey {}) else panic("a tool has an outline")
  corner.filter(cell => outline.distance_to(valley.middle_of(cell)) <= 0)
}

fn has_rock(ground: Bed, cell: Cell) -> Bool { ground.count(:rock, cell) > 0 }

test "the Lift tool takes rock from just the cells that its circle encloses" (
  x: Tenths,
  y: Tenths,
) {
  at = vec2(F32(x), F32(y)) / 10
  var ground = flat_bed()
  ground.quarry(400)
  for cell in corner { ground.drop_boulder(cell) }
  _ = riprap.lift(edit ground, at)
  expect corner.filter(cell => not has_rock(ground, cell)) == enclosed_by(:lift_rock(at))
}

test "a heap of rock spreads over just the cells that its circle encloses" (x: Tenths, y: Tenths) {
  at = vec2(F32(x), F32(y)) / 10
  var ground = flat_bed()
  ground.quarry(72)
  for _ in 0..6 { _ = riprap.drop_load(edit ground, at, []) }
  expect corner.filter(cell => has_rock(ground, cell)) == enclosed_by(:drop_rock(at))
}
