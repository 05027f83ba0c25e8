// A straight channel with a level bed, between rows 20 and 36.
fn canal() -> List<F32> {
  List.filled_by(grid.cell_count, cell => if 20 <= grid.row_of(cell) < 36 { 0 } else { 9 })
}

fn run(edit water: Water, stage: F32, steps: Int) {
  for _ in 0..steps { water.step(List.filled(columns, stage)) }
}

test "water runs steadily down a canal, faster when it's deep, and leaves the banks dry" {
  var shallow = Water(canal(), 1), deep = Water(canal(), 4)
  run(edit shallow, 1, 60)
  run(edit deep, 4, 60)
  middle = cell_at(200, 28)
  expect shallow.depth[middle].is_near(1, 0.01) and deep.depth[middle].is_near(4, 0.01)
  expect shallow.velocity(middle).x.is_near(1.0, 0.1) and deep.velocity(middle).x.is_near(2.8, 0.1)
  expect deep.depth[cell_at(200, 19)] == 0 and deep.depth[cell_at(200, 36)] == 0
}

test "water piles up in front of a pier, speeds up through the gaps, and is slack behind" {
  var ground = canal()
  for column in 198..202 {
    for row in 26..30 { ground[cell_at(column, row)] = 9 }
  }

  var water = Water(ground, 3)
  run(edit water, 3, 200)
  approach = water.velocity(cell_at(185, 23)).x
  expect water.surface(cell_at(197, 28)) > water.surface(cell_at(203, 28)) + 0.2
  expect water.velocity(cell_at(200, 23)).x > approach * 1.25
  expect water.velocity(cell_at(203, 28)).x < approach * 0.4
}

test "the whole river follows its stage up" {
  var water = Water(canal(), 1)
  for k in 1..=200 { run(edit water, 1 + F32(k) / 100, 1) }
  expect [3, 200, 460].all(column => water.depth[cell_at(column, 28)] > 2.5)
}

// Water of one depth, all of it going downstream at one speed.
pub fn sheet(depth: F32, speed: F32) -> Water {
  Water {
    ..Water(List.filled(grid.cell_count, 0), depth),
    east: List.filled(grid.cell_count, speed),
  }
}
