import shading { vec2 }
import ./bed { Move, flow_of }
import ./grid { Heading }
import ./layer { Count }

pub fn with_bridges(sites: [Crossing]) -> River {
  var built = River()
  for site in sites {
    for row in bridge.even_rows(site) { built.set_pier(site, row) }
  }

  built
}

pub fn set_clock(edit river: River, seconds: F32) { river.weather.clock = seconds }

fn run(edit river: River, seconds: u8) -> List<Collapse> {
  var collapses = List<Collapse>()
  for _ in 0..Int(seconds) * 60 { collapses.append(river.step()) }
  collapses
}

// The most that any of these cells has ever been dug, in meters.
pub fn deepest_dig(river: River, cells: [Cell]) -> F32 {
  var most: F32 = 0
  for cell in cells { most = max(most, river.scour(cell)) }

  most
}

fn armor_in(river: River, cells: [Cell]) -> F32 {
  var total: F32 = 0
  for cell in cells { total += river.erosion.armor(river.bed, cell) }
  total
}

fn around(site: Crossing, row: PierRow) -> List<Cell> {
  grid.cells_within(site.column - 3, row - 2, 6, 4)
}

test "a flood digs at a pier and leaves armor there, and then the river hides the hole" {
  set_time_limit(3m)
  var river = with_bridges([:ford])
  ring = around(:ford, 36)
  river.bring_flood()
  expect run(edit river, 18).is_empty()
  armor_at_the_crest = armor_in(river, ring)
  expect armor_at_the_crest > 4

  expect run(edit river, 52).is_empty()
  expect deepest_dig(river, ring) > 1.4
  expect ring.all(cell => river.erosion.dug(river.bed, cell) < 0.45)
  expect armor_in(river, ring) < armor_at_the_crest / 2

  // The open river, far from any pier, has hardly been dug at all.
  expect deepest_dig(river, grid.cells_within(140, 0, 10, 56)) < 0.7
  expect river.bed.layer(:sand).came_in > 100_000 and river.bed.layer(:sand).went_out > 100_000
  expect river.bed.yard == first_boulders + boulders_after_a_flood
}

test "a load of rock saves a pier, and shifts the digging to the bed behind it" {
  set_time_limit(3m)
  var bare = with_bridges([:narrows]), guarded = with_bridges([:narrows])
  guarded.drop_rock(vec2(F32(Crossing.narrows.column) - 2.5, 31))
  bare.bring_flood()
  guarded.bring_flood()
  behind = grid.cells_within(Crossing.narrows.column + 5, 25, 5, 12)

  // They're compared while both piers still stand.
  expect run(edit bare, 13).is_empty() and run(edit guarded, 13).is_empty()
  expect deepest_dig(guarded, around(:narrows, 31)) < deepest_dig(bare, around(:narrows, 31)) - 0.5
  expect deepest_dig(guarded, behind) > deepest_dig(bare, behind) + 0.5

  expect run(edit bare, 15).map(collapse => collapse.site) == [:narrows]
  expect run(edit guarded, 15).is_empty()
  expect not bare.bridge(:narrows).is_open() and guarded.bridge(:narrows).is_open()
}

test "at low water the sand creeps along, and the stones lie still" {
  set_time_limit(1m)
  var river = with_bridges(Crossing.all)
  before = copy river.bed
  expect run(edit river, 10).is_empty()
  expect river.bed.layer(:sand).counts != before.layer(:sand).counts
  expect river.bed.layer(:gravel).counts == before.layer(:gravel).counts
}

// Sums that are blowing up make a cell's depth swing up and down at every step, long before it's
// too large. `swings` is how many steps in a row each cell has done that for.
data Jitter { changes: List<F32>, swings: List<Int> }

// Returns the longest run of swings that's still going.
fn Jitter.watch(edit self, before: [F32], after: [F32]) -> Int {
  var longest = 0
  for cell in 0..grid.cell_count {
    change = after[cell] - before[cell]
    is_swing = change * @changes[cell] < 0 and change.abs() > 0.05
    @swings[cell] = if is_swing { @swings[cell] + 1 } else { 0 }
    @changes[cell] = change
    longest = max(longest, @swings[cell])
  }

  longest
}

test "the highest floods can't wreck the water's sums, however the river is choked" {
  set_time_limit(8m)
  (floods_past, crest) = each((6, F32(4.8)), (341, F32(5)))
  var river = River()
  for site in Crossing.all {
    for row in site.north..site.south { river.set_pier(site, row) }
  }

  for _ in 0..6 { river.drop_rock(vec2(F32(Crossing.narrows.column) - 3, 31)) }
  river.weather = Weather { floods_past, clock: 0 }
  expect river.weather.crest().is_near(crest, 0.002)

  var jitter = Jitter {
    changes: List.filled(grid.cell_count, 0),
    swings: List.filled(grid.cell_count, 0),
  }

  var piers_lost = 0
  while river.weather.is_flooding() {
    before = copy river.water.depth
    piers_lost += river.step().size
    expect jitter.watch(before, river.water.depth) < 8
    expect river.water.depth.all(depth => 0 <= depth < 13)
  }

  expect piers_lost > 0

  // The last of the flood takes a few seconds to drain, and then the river is back at low water.
  _ = run(edit river, 10)
  for cell in 0..grid.cell_count { expect river.water.velocity(cell).length() < 3 }
  for site in Crossing.all {
    deepest = grid.cells_within(site.column + 20, 0, 1, 56).min_by(cell => river.bed.level(cell))
      else panic("a column has cells")

    expect river.water.surface(deepest).is_near(weather.low_stage, 0.5)
  }
}

test "in a flood, rock can be dropped but not lifted, and piers can't be touched" {
  var river = with_bridges([:ford])
  river.bring_flood()
  expect river.drop_rock(vec2(30, 28)) == 12 and river.lift_rock(vec2(30, 28)) == 0
  expect not river.set_pier(:bend, 20)
  river.remove_pier(:ford, 22)
  expect river.bridge(:ford).is_open()
}

// Moves sand to the next cell, whatever the water is doing.
pub fn push_sand(edit river: River, from: Cell, heading: Heading, count: Count) {
  river.bed.wash([Move { grain: :sand, from, heading, count }], flow_of(100))
}

// Leaves Miller's Ford's middle pier a millimeter short of sand at its nose, so that only a boulder
// holds it up. Returns where that is.
pub fn prop_up_a_pier(edit river: River) -> Vec2 {
  pier = river.bridge(:ford).piers[1]
  nose = grid.cell_at(Crossing.ford.column - 3, pier.row)
  count = river.bed.level(nose) - pier.footing + 1
  river.bed.drop_boulder(nose)
  push_sand(edit river, nose, :upstream, count)
  valley.middle_of(nose)
}

test "a pier falls when the rock that held it up is lifted, before the river can fill the hole" {
  var river = with_bridges([:ford])
  for _ in 0..each(0..steps_per_sweep) { _ = river.step() }
  pier = river.bridge(:ford).piers[1]
  nose = prop_up_a_pier(edit river)
  expect bridge.lowest_bed(river.bed, :ford, pier.row) == pier.footing + 149

  expect river.lift_rock(nose) == 1
  expect river.step() == [Collapse { site: :ford, pier }]
  expect run(edit river, 1).is_empty() and not river.bridge(:ford).is_open()
}

test "fresh rock lies on top of the sand, even where older rock was buried" {
  is_lifted_first = each(true, false)
  var river = River()
  cell = grid.cell_at(20, 28)
  at = valley.middle_of(cell)
  river.drop_rock(at)
  push_sand(edit river, cell - 1, :downstream, 400)
  expect river.erosion.rock_cover(river.bed, cell) == 0

  if is_lifted_first { river.lift_rock(at) }
  buried = river.bed.count(:rock, cell)
  while river.bed.count(:rock, cell) < buried + 2 { expect river.drop_rock(at) > 0 }
  expect river.erosion.rock_cover(river.bed, cell) == 1
}

test "the river moves nothing under a pier, even one that has only just been set" {
  var river = River()
  for _ in 0..each(0..steps_per_sweep) { _ = river.step() }
  expect river.set_pier(:narrows, 31)
  under = bridge.cells_under(:narrows, 31)
  before = under.map(cell => river.bed.level(cell))
  _ = run(edit river, 1)
  expect under.map(cell => river.bed.level(cell)) == before
}
