// How hard the flow pulls at each cell of the bed. The water's grid is too coarse to hold the
// whirls around piers and boulders, so their pull is added here.
import shading { Vec2, exp, mix, saturate, smoothstep, vec2 }
import ./bed { Strength }
import ./bridge { Bridge, Pier }
import ./crossing { Crossing }
import ./grid { Cell, Heading, cell_at }
import ./valley
import ./water { Water }

// A pier's whirl can't reach the bottom of a hole that's this many meters deep.
const whirl_reach: F32 = 7
const whirl_power: F32 = 4.5

// Water that comes at a pier no faster than this, in meters a second, makes no whirl.
const slowest_whirl: F32 = 0.9

// This many paved cells at a pier's nose push out about two thirds of its whirl.
const apron_needed: F32 = 5

// How much of the flow's energy a covering of rock throws at each cell beside it.
const rock_wash: F32 = 0.12

// Water that is shallower than this pulls at nothing.
const shallowest: F32 = 0.15

// Pulls add as the squares of speeds do, so that's how they're kept until the end.
pub type Pull { pub readonly squares: List<F32> } where squares.size == grid.cell_count

// These say where the pull comes from. They repeat the code's numbers, so that a change to one is
// noticed.
pub spec fn is_dry(cell: Cell, water: Water) -> Bool { water.depth[cell] < 0.15 }

pub spec fn is_still(cell: Cell, water: Water) -> Bool {
  water.velocity(cell).x == 0 and water.velocity(cell).y == 0
}

pub spec fn is_all_still(water: Water) -> Bool {
  every cell: Cell { is_still(cell, water) }
}

pub spec fn is_near_pier(cell: Cell, site: Crossing, pier: Pier) -> Bool {
  -8 <= grid.column_of(cell) - site.column < 14 and -8 <= grid.row_of(cell) - pier.row < 8
}

pub spec fn is_near_rock(cell: Cell, rock: Cell) -> Bool {
  0 <= grid.column_of(cell) - grid.column_of(rock) <= 2
    and -1 <= grid.row_of(cell) - grid.row_of(rock) <= 1
}

pub fn Pull.new(water: Water) -> Pull {
  claim every cell: Cell {
    if is_dry(cell, water) or is_still(cell, water) { result.squares[cell] == 0 }
  }

  Pull {
    squares: List.filled_by(grid.cell_count, cell => {
      if water.depth[cell] < shallowest { F32(0) } else { water.velocity(cell).length_squared() }
    }),
  }
}

// Water that strikes a pier dives at its nose, and rolls around both sides in a horseshoe. The
// whirl dies away faster than the flow does, which is why an ebbing flood fills its own holes. An
// apron of rock doesn't stop the whirl, but pushes it out to the apron's edge.
pub fn Pull.add_pier(
  edit self,
  site: Crossing,
  pier: Pier,
  water: Water,
  dug: fn(Cell) -> F32,
  rock_cover: fn(Cell) -> F32,
) {
  claim every cell: Cell {
    if is_dry(cell, water) or not is_near_pier(cell, site, pier) or is_all_still(water) {
      identical(@squares[cell], (old @squares)[cell])
    }
  }

  approach = approach_speed(site, pier, water)
  if approach <= slowest_whirl { return }
  power = approach * approach * smoothstep(slowest_whirl, 2.6, approach) * whirl_power
  nose = vec2(F32(site.column) - 1.8, F32(pier.row))
  cells = grid.cells_within(site.column - 8, pier.row - 8, 22, 16)
    .filter(cell => water.depth[cell] >= shallowest)

  var apron: F32 = 0
  for cell in cells {
    apron += rock_cover(cell) * horseshoe(valley.middle_of(cell) - nose)
  }

  pushed_out = 1 - exp(-apron / apron_needed)

  prove every cell in cells { not is_dry(cell, water) and is_near_pier(cell, site, pier) }
  for cell in cells {
    offset = valley.middle_of(cell) - nose
    nearness = mix(horseshoe(offset), pushed_horseshoe(offset), pushed_out)
    @squares[cell] += power * nearness * saturate(1 - dug(cell) / whirl_reach)
  }
}

// The whirl's share of its full power, at this offset in cells from a pier's nose.
fn horseshoe(offset: Vec2) -> F32 {
  exp(-(offset / vec2(if offset.x < 0 { 2.6 } else { 4.2 }, 2.8)).length_squared())
}

// Once it's pushed out, its two legs come down beside the pier's tail and beyond it.
fn pushed_horseshoe(offset: Vec2) -> F32 {
  from_leg = vec2(offset.x - 8.5, offset.y.abs() - 3.5)
  exp(-(from_leg / vec2(3, 1.8)).length_squared()) * 2.6
}

fn approach_speed(site: Crossing, pier: Pier, water: Water) -> F32 {
  claim if is_all_still(water) { result == 0 }

  var total: F32 = 0
  for row in pier.row - 2..pier.row + 2 {
    invariant if is_all_still(water) { total == 0 }

    total += water.velocity(cell_at(site.column - 8, row)).length()
  }

  total / 4
}

// Rock trips the flow, which comes down on the cells beside it, and hardest on those behind.
// `cover` is how much of the cell is bare rock, from 0 to 1.
pub fn Pull.add_rock(edit self, cell: Cell, cover: F32, water: Water) {
  claim every other: Cell {
    if is_dry(other, water) or not is_near_rock(other, cell) or is_still(cell, water) {
      identical(@squares[other], (old @squares)[other])
    }
  }

  energy = water.velocity(cell).length_squared()
  if energy == 0 { return }
  thrown = energy * cover * rock_wash
  for heading in [Heading.north, :south, :downstream] {
    beside = grid.neighbor(cell, heading) else continue
    behind = grid.neighbor(beside, :downstream) else continue
    if water.depth[beside] >= shallowest { @squares[beside] += thrown }
    if water.depth[behind] >= shallowest { @squares[behind] += thrown * 0.7 }
  }
}

pub fn Pull.strengths(self) -> List<Strength> {
  claim result.size == grid.cell_count
  claim every cell: Cell {
    if @squares[cell] == 0 { result[cell] == 0 }
  }

  @squares.map(square => Strength((square.sqrt() * 100).to_int_clamped(0, 2000)))
}
