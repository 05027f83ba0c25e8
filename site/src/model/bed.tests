import ./grid { cell_at }

// A level bed, with a meter of sand and 40 cm of gravel in every cell.
pub fn flat_bed() -> Bed {
  Bed(
    List.filled(grid.cell_count, -1400),
    List.filled(grid.cell_count, 1000),
    List.filled(grid.cell_count, 100),
  )
}

pub fn flow_of(strength: Strength) -> List<Strength> { List.filled(grid.cell_count, strength) }

test "a grain moves in flow that's just strong enough, and not in flow that's just too weak" {
  grain = each(Grain.sand, Grain.gravel)
  (here, next) = (cell_at(9, 9), cell_at(10, 9))
  moves = [Move { grain, from: here, heading: :downstream, count: 30 }]
  var bed = flat_bed()
  before = bed.count(grain, here)

  bed.wash(moves, flow_of(grain.threshold - 1))
  expect (bed.count(grain, here), bed.count(grain, next)) == (before, before)

  bed.wash(moves, flow_of(grain.threshold))
  expect (bed.count(grain, here), bed.count(grain, next)) == (before - 30, before + 30)
}

test "a cell can't give up more than it has" {
  var bed = flat_bed()
  bed.wash([Move { grain: :sand, from: 0, heading: :south, count: 5000 }], flow_of(100))
  expect (bed.count(:sand, 0), bed.count(:sand, cell_at(0, 1))) == (0, 2000)
}

test "grains are counted in at the upstream edge and out at the downstream one" {
  var bed = flat_bed()
  bed.wash(
    [
      Move { grain: :sand, from: cell_at(grid.columns - 1, 3), heading: :downstream, count: 20 },
      Move { grain: :sand, from: cell_at(0, 3), heading: :upstream, count: 5 },
      Move { grain: :sand, from: cell_at(8, 0), heading: :north, count: 5 },
    ],
    flow_of(100),
    inlet: [
      Supply { grain: :sand, row: 3, count: 1070 },
      Supply { grain: :gravel, row: 3, count: 170 },
    ],
  )

  sand = bed.layer(:sand)
  expect (sand.came_in, sand.went_out, sand.counts.sum() - sand.at_first) == (70, 20, 50)
  expect bed.layer(:gravel).came_in == 0
}

test "a hole that has filled again is still on record" {
  (hole, heap) = (cell_at(9, 9), cell_at(9, 8))
  var bed = flat_bed()
  bed.wash([Move { grain: :sand, from: hole, heading: :north, count: 700 }], flow_of(100))
  bed.wash([Move { grain: :sand, from: heap, heading: :south, count: 700 }], flow_of(100))
  expect (bed.level(hole), bed.deepest[hole], bed.deepest[heap]) == (0, -700, 0)
}

test "sand that passes through the upstream edge leaves no record of digging there" {
  var bed = flat_bed()
  bed.wash([Move { grain: :sand, from: 0, heading: :downstream, count: 90 }], flow_of(100), inlet: [
    Supply { grain: :sand, row: 0, count: 1000 },
  ])

  expect (bed.level(0), bed.deepest[0], bed.level(1)) == (0, 0, 90)
}

// The claims go by `level` and `threshold`, so they'd share a mistake in either.
test "each size of grain has its own height, and needs its own flow" {
  var bed = Bed(
    List.filled(grid.cell_count, -7000),
    List.filled(grid.cell_count, 3),
    List.filled(grid.cell_count, 10),
  )

  bed.quarry(2)
  for _ in 0..2 { bed.drop_boulder(5) }
  expect (bed.level(4), bed.level(5)) == (-6957, -6657)
  expect Grain.all.map(grain => grain.threshold) == [55, 230, 520]
}

// The moves are crowded into the grid's four corners, so that they meet each other and every edge.
type Near = Int where 0 <= it < 4
data Try { grain: Grain, x: Near, y: Near, heading: Heading, count: u16 }
type Tries = List<Try> where it.size <= 30

const near_columns = [0, 1, grid.columns - 2, grid.columns - 1]
const near_rows = [0, 1, grid.rows - 2, grid.rows - 1]

// The claims would all hold of a bed that never moved, so this says just what does happen.
test "a wash agrees with a plain count" (tries: Tries, flows: [[Strength; 4]; 4], stock: u16) {
  var bed = flat_bed(), strengths = flow_of(0)
  bed.quarry(16)
  for y in 0..4 {
    for x in 0..4 {
      bed.drop_boulder(cell_at(near_columns[x], near_rows[y]))
      strengths[cell_at(near_columns[x], near_rows[y])] = flows[y][x]
    }
  }

  before = copy bed
  moves = tries.map(t => Move {
    grain: t.grain,
    from: cell_at(near_columns[t.x], near_rows[t.y]),
    heading: t.heading,
    count: t.count,
  })

  bed.wash(moves, strengths, inlet: [Supply { grain: :gravel, row: 1, count: stock }])
  for grain in Grain.all {
    var counts: List<Int> = before.layer(grain).counts.map(count => Int(count))
    var came_in = before.layer(grain).came_in, went_out = 0
    for t in tries.filter(t => t.grain == grain and flows[t.y][t.x] >= grain.threshold) {
      (x, y) = (near_columns[t.x], near_rows[t.y])
      (to_x, to_y) = match t.heading {
        :downstream => (x + 1, y)
        :upstream => (x - 1, y)
        :north => (x, y - 1)
        :south => (x, y + 1)
      }

      if to_x < 0 or to_y < 0 or to_y == 56 { continue }
      moved = min(Int(t.count), counts[y * 464 + x])
      counts[y * 464 + x] -= moved
      if to_x == 464 { went_out += moved } else { counts[to_y * 464 + to_x] += moved }
    }

    if grain == :gravel and flows[1][0] >= 230 and stock > counts[464] {
      came_in += stock - counts[464]
      counts[464] = stock
    }

    grains = bed.layer(grain)
    expect grains.counts.map(count => Int(count)) == counts
    expect (grains.came_in, grains.went_out) == (came_in, went_out)
  }
}
