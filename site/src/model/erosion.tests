import ./bed { flat_bed, flow_of }
import ./water { sheet }

const cell = grid.cell_at(20, 20)

test "stones that are left behind pave the bed, and slow the loss of the sand under them" {
  var ground = flat_bed(), erosion = Erosion(ground)
  erosion.strengths = flow_of(220)
  bare_load = erosion.load(:sand, ground, cell)
  expect erosion.armor(ground, cell) == 0 and bare_load > 0

  ground.wash([Move { grain: :sand, from: cell, heading: :south, count: 400 }], flow_of(220))
  expect erosion.armor(ground, cell) == 1 and erosion.load(:gravel, ground, cell) == 0
  expect erosion.load(:sand, ground, cell).is_near(bare_load / 4, 0.01)
}

test "rock shelters the sand under it, and only the fiercest flow lifts it" {
  var ground = flat_bed(), erosion = Erosion(ground)
  erosion.strengths = flow_of(500)
  bare_load = erosion.load(:sand, ground, cell)
  ground.quarry(2)
  for _ in 0..2 { ground.drop_boulder(cell) }
  expect erosion.load(:sand, ground, cell) < bare_load / 10
    and erosion.load(:rock, ground, cell) == 0

  erosion.strengths = flow_of(600)
  expect erosion.load(:rock, ground, cell) > 0
}

// A cell that has two more behind it, and one on each side.
type Inner = Cell
  where grid.column_of(it) < grid.columns - 2 and 0 < grid.row_of(it) < grid.rows - 1

test "a sweep goes by stronger flow beside and behind any bare boulder, even a lone one" (
  at: Inner,
) {
  set_time_limit(3m)
  (boulders, beside, behind) = each((1, 411, 408), (2, 423, 416))
  var ground = flat_bed(), erosion = Erosion(ground)
  ground.quarry(2)
  for _ in 0..boulders { ground.drop_boulder(at) }
  erosion.sweep(edit ground, sheet(3, 4), [], 0)
  for next in [at - grid.columns, at + 1, at + grid.columns] {
    expect (erosion.strengths[next], erosion.strengths[next + 1]) == (beside, behind)
  }
}

// A flat bed with a furrow dug along every other row.
fn furrowed(millimeters: u8) -> Bed {
  var ground = flat_bed(), sand = copy ground.layer(:sand).counts
  for k in 0..grid.cell_count {
    if grid.row_of(k) % 2 == 0 { sand[k] -= millimeters }
  }

  Bed(ground.floor, sand, ground.layer(:gravel).counts)
}

fn total(moves: [Move], grain: Grain, heading: Heading) -> Int {
  moves.filter(move => move.grain == grain and move.heading == heading).sum(move => Int(move.count))
}

test "sand trickles off both sides of a ridge alike" {
  var erosion = Erosion(flat_bed())
  erosion.strengths = flow_of(100)
  moves = erosion.propose(furrowed(20), sheet(2, 0), 1)
  (north, south) = (total(moves, :sand, :north), total(moves, :sand, :south))
  expect north > 2000 and (north - south).abs() < north / 10
}

type Flow = Int where 60 <= it <= 700
type Speed = Int where 0 <= it <= 30

// Over a whole bed the rounding should cancel out, to within five standard deviations.
test "every size of grain goes each way in the amount that's due, however small" (
  strength: Flow,
  speed: Speed,
  furrow: u8,
  sweeps: u32,
) {
  set_time_limit(3m)
  var ground = furrowed(furrow), erosion = Erosion(flat_bed())
  ground.quarry(4000)
  for k in 0..4000 { ground.drop_boulder(k * 5) }
  (erosion.strengths, erosion.sweeps) = (flow_of(strength), sweeps)
  water = sheet(2, F32(speed) / 10)
  moves = erosion.propose(ground, water, 1)

  dug = List.filled_by(grid.cell_count, from => erosion.dug(ground, from))
  roll = rolling / (F32(strength) / 100).powi(2)
  for grain in Grain.all {
    for heading in Heading.all {
      var due = 0.0
      for from in 0..grid.cell_count {
        share = share_toward(heading, from, water.velocity(from).length() + 0.1, roll, water, dug)
        due += F64(erosion.load(grain, ground, from) * share)
      }

      spread = min(due, F64(grid.cell_count) / 4.0).sqrt()
      expect (F64(total(moves, grain, heading)) - due).abs() <= spread * 5.0 + 3.0
    }
  }
}
