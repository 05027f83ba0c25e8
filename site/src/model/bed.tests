import ./grid { cell_at }

// A level bed, with a meter of sand and 40 cm of gravel in every cell.
pub fn flat_bed() -> Bed {
  Bed(
    List.filled(grid.cell_count, -1400),
    List.filled(grid.cell_count, 1000),
    List.filled(grid.cell_count, 100),
  )
}

pub fn flow_of(strength: Strength) -> List<Strength> { List.filled(grid.cell_count, strength) }

test "a grain moves in flow that's just strong enough, and not in flow that's just too weak" {
  grain = each(Grain.sand, Grain.gravel)
  (here, next) = (cell_at(9, 9), cell_at(10, 9))
  moves = [Move { grain, from: here, heading: :downstream, count: 30 }]
  var bed = flat_bed()
  before = bed.count(grain, here)

  bed.wash(moves, flow_of(grain.threshold - 1))
  expect (bed.count(grain, here), bed.count(grain, next)) == (before, before)

  bed.wash(moves, flow_of(grain.threshold))
  expect (bed.count(grain, here), bed.count(grain, next)) == (before - 30, before + 30)
}

test "a cell can't give up more than it has" {
  var bed = flat_bed()
  bed.wash([Move { grain: :sand, from: 0, heading: :south, count: 5000 }], flow_of(100))
  expect (bed.count(:sand, 0), bed.count(:sand, cell_at(0, 1))) == (0, 2000)
}

test "grains are counted in at the upstream edge and out at the downstream one" {
  var bed = flat_bed()
  bed.wash(
    [
      Move { grain: :sand, from: cell_at(grid.columns - 1, 3), heading: :downstream, count: 20 },
      Move { grain: :sand, from: cell_at(0, 3), heading: :upstream, count: 5 },
      Move { grain: :sand, from: cell_at(8, 0), heading: :north, count: 5 },
    ],
    flow_of(100),
    inlet: [
      Supply { grain: :sand, row: 3, count: 1070 },
      Supply { grain: :gravel, row: 3, count: 170 },
    ],
  )

  sand = bed.layer(:sand)
  expect (sand.came_in, sand.went_out, sand.counts.sum() - sand.at_first) == (70, 20, 50)
  expect bed.layer(:gravel).came_in == 0
}

test "a hole that has filled again is still on record" {
  (hole, heap) = (cell_at(9, 9), cell_at(9, 8))
  var bed = flat_bed()
  bed.wash([Move { grain: :sand, from: hole, heading: :north, count: 700 }], flow_of(100))
  bed.wash([Move { grain: :sand, from: heap, heading: :south, count: 700 }], flow_of(100))
  expect (bed.level(hole), bed.deepest[hole], bed.deepest[heap]) == (0, -700, 0)
}

test "sand that passes through the upstream edge leaves no record of digging there" {
  var bed = flat_bed()
  bed.wash([Move { grain: :sand, from: 0, heading: :downstream, count: 90 }], flow_of(100), inlet: [
    Supply { grain: :sand, row: 0, count: 1000 },
  ])

  expect (bed.level(0), bed.deepest[0], bed.level(1)) == (0, 0, 90)
}

// The claims go by `level` and `threshold`, so they'd share a mistake in either.
test "each size of grain has its own height, and needs its own flow" {
  var bed = Bed(
    List.filled(grid.cell_count, -7000),
    List.filled(grid.cell_count, 3),
    List.filled(grid.cell_count, 10),
  )

  bed.quarry(2)
  for _ in 0..2 { bed.drop_boulder(5) }
  expect (bed.level(4), bed.level(5)) == (-6957, -6657)
  expect Grain.all.map(grain => grain.threshold) == [55, 230, 520]
}
