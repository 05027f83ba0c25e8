import ./bed { flat_bed, flow_of }

const cell = grid.cell_at(20, 20)

test "stones that are left behind pave the bed, and slow the loss of the sand under them" {
  var ground = flat_bed(), erosion = Erosion(ground)
  erosion.strengths = flow_of(220)
  bare_load = erosion.load(:sand, ground, cell)
  expect erosion.armor(ground, cell) == 0 and bare_load > 0

  ground.wash([Move { grain: :sand, from: cell, heading: :south, count: 400 }], flow_of(220))
  expect erosion.armor(ground, cell) == 1 and erosion.load(:gravel, ground, cell) == 0
  expect erosion.load(:sand, ground, cell).is_near(bare_load / 4, 0.01)
}

test "rock shelters the sand under it, and only the fiercest flow lifts it" {
  var ground = flat_bed(), erosion = Erosion(ground)
  erosion.strengths = flow_of(500)
  bare_load = erosion.load(:sand, ground, cell)
  ground.quarry(2)
  for _ in 0..2 { ground.drop_boulder(cell) }
  expect erosion.load(:sand, ground, cell) < bare_load / 10
    and erosion.load(:rock, ground, cell) == 0

  erosion.strengths = flow_of(600)
  expect erosion.load(:rock, ground, cell) > 0
}
