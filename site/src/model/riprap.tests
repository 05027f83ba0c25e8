import shading { vec2 }
import ./bed { Move, flat_bed, flow_of }

fn stocked(boulders: u16) -> Bed {
  var ground = flat_bed()
  ground.quarry(boulders)
  ground
}

test "a load paves six cells, and can be lifted again" {
  var ground = stocked(30)
  expect drop_load(edit ground, vec2(20.5, 20.5), []) == 12
  expect ground.layer(:rock).counts.count(count => count == 2) == 6 and ground.yard == 18
  expect ground.count(:rock, grid.cell_at(20, 20)) == 2
  expect lift(edit ground, vec2(20.5, 20.5)) == 12 and ground.yard == 30
}

test "the last load is whatever is left" {
  var ground = stocked(17)
  expect [1, 2, 3].map(_ => drop_load(edit ground, vec2(20, 20), [])) == [12, 5, 0]
}

test "rock that's tipped on a pier lands around it" {
  var ground = stocked(12), ford = Bridge(:ford)
  ford.set_pier(22, ground)
  expect drop_load(edit ground, vec2(F32(ford.site.column), 22), [ford]) == 12
  expect bridge.cells_under(:ford, 22).all(cell => ground.count(:rock, cell) == 0)
}

test "wherever a load is tipped, what leaves the yard is in the river" (x: F32, y: F32) {
  var ground = stocked(20)
  dropped = drop_load(edit ground, vec2(x, y), [])
  expect ground.yard == 20 - dropped and ground.layer(:rock).counts.sum() == dropped
}

test "lifting rock deepens the record only where the sand has gone from under it" {
  var ground = stocked(12)
  (middle, beside) = (grid.cell_at(20, 20), grid.cell_at(21, 20))
  _ = drop_load(edit ground, vec2(20.5, 20.5), [])
  ground.wash([Move { grain: :sand, from: middle, heading: :south, count: 400 }], flow_of(100))
  expect ground.deepest[middle] == -100

  expect lift(edit ground, vec2(20.5, 20.5)) == 12
  expect (ground.deepest[middle], ground.deepest[beside]) == (-400, 0)
}
