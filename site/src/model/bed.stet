// The riverbed, in whole numbers. The current proposes moves, and the bed decides which happen.
import ./grid { Cell, Heading, Row }
import ./layer { Count, Layer }

// How hard the flow pulls at the bed, as the speed of smooth water that would pull as hard, in
// centimeters a second.
pub type Strength = Int where 0 <= it <= 2000

// A grain needs flow of its `threshold` to move it, and raises its cell by `millimeters`. So one
// grain of sand stands for a bucketful, and one of rock for a boulder.
pub table Grain | threshold: Strength | millimeters: Int {
  sand          | 55                  | 1
  gravel        | 230                 | 4
  rock          | 520                 | 150
}

// A height in millimeters, measured from a plane that slopes down with the valley.
pub type Level = Int where -100_000 <= it <= 100_000_000
pub type Floor = Int where -100_000 <= it <= 100_000

pub data Move { grain: Grain, from: Cell, heading: Heading, count: Count }

// `floor` is the clay under the grains, which no flood can dig. `deepest` is the lowest that each
// cell has ever been. `yard` is the player's rock, out of all that has been `quarried`.
pub type Bed {
  pub readonly floor: List<Floor>,
  layers: [Layer; 3],
  pub readonly deepest: List<Level>,
  pub readonly quarried: Size = 0,
  pub readonly yard: Size = 0,
} where floor.size == grid.cell_count and deepest.size == grid.cell_count
  claim every cell: Cell { @deepest[cell] <= level_of(@floor, @layers, cell) }
  // Every boulder from the quarry is in the yard, in the river, or past the downstream edge.
  claim @quarried
    == @yard + @layers[Int(Grain.rock)].counts.sum() + @layers[Int(Grain.rock)].went_out

pub fn Bed.new(take floor: List<Floor>, take sand: List<Count>, take gravel: List<Count>) -> Bed {
  require floor.size == grid.cell_count
  require sand.size == grid.cell_count and gravel.size == grid.cell_count

  layers = [Layer(sand), Layer(gravel), Layer(List.filled(grid.cell_count, 0))]
  deepest = List.filled_by(grid.cell_count, cell => level_of(floor, layers, cell))
  Bed { floor, layers, deepest }
}

fn level_of(floor: [Floor], layers: [Layer; 3], cell: Cell) -> Level {
  floor[cell]
    + layers[Int(Grain.sand)].counts[cell] * Grain.sand.millimeters
    + layers[Int(Grain.gravel)].counts[cell] * Grain.gravel.millimeters
    + layers[Int(Grain.rock)].counts[cell] * Grain.rock.millimeters
}

pub fn Bed.level(self, cell: Cell) -> Level { level_of(@floor, @layers, cell) }

pub fn Bed.layer(self, grain: Grain) -> read Layer { @layers[Int(grain)] }

pub fn Bed.count(self, grain: Grain, cell: Cell) -> Count { @layers[Int(grain)].counts[cell] }

// Makes those of the moves that the flow is strong enough for, and records how deep they dug.
pub fn Bed.wash(edit self, moves: [Move], strengths: [Strength]) {
  require strengths.size == grid.cell_count

  // No grain leaves a cell where the flow is too weak for its size.
  claim every grain: Grain {
    every cell: Cell {
      strengths[cell] >= grain.threshold or @count(grain, cell) >= (old self).count(grain, cell)
    }
  }

  // A grain arrives only from the cell next door, and only if the flow there was strong enough.
  claim every grain: Grain {
    every cell: Cell {
      @count(grain, cell) <= (old self).count(grain, cell) or is_supplied(cell, grain, strengths)
    }
  }

  claim every cell: Cell { @deepest[cell] == min((old @deepest)[cell], @level(cell)) }
  claim every grain: Grain { @layer(grain).came_in == (old self).layer(grain).came_in }

  for move in moves {
    if strengths[move.from] >= move.grain.threshold {
      @layers[Int(move.grain)].shift(move.from, move.heading, move.count)
    }
  }

  for cell in 0..grid.cell_count {
    @deepest[cell] = min(@deepest[cell], level_of(@floor, @layers, cell))
  }
}

// Whether any of the four cells around this one has flow that can move such a grain.
pub spec fn is_supplied(cell: Cell, grain: Grain, strengths: [Strength]) -> Bool {
  any from in 0..strengths.size {
    strengths[from] >= grain.threshold and grid.are_adjacent(from, cell)
  }
}

// Brings grains over the upstream edge until the first cell of this row has `count` of them, if the
// flow there is strong enough.
pub fn Bed.feed(edit self, grain: Grain, row: Row, count: Count, strength: Strength) {
  require grain != :rock

  claim strength >= grain.threshold or identical(self, old self)

  cell = grid.cell_at(0, row)
  if strength >= grain.threshold and count > @count(grain, cell) {
    @layers[Int(grain)].exchange(cell, count)
  }
}

pub fn Bed.quarry(edit self, boulders: u16) {
  @quarried += boulders
  @yard += boulders
}

// Moves a boulder from the yard to a cell, if there is one.
pub fn Bed.drop_boulder(edit self, cell: Cell) -> ignorable Bool {
  claim @quarried == old @quarried
  claim @count(:rock, cell) == (old self).count(:rock, cell) + (if result { 1 } else { 0 })

  there = @count(:rock, cell)
  if @yard == 0 or there == layer.most_in_a_cell { return false }
  @layers[Int(Grain.rock)].exchange(cell, there + 1)
  @yard -= 1
  true
}

// Moves all of a cell's boulders back to the yard, and returns how many there were.
pub fn Bed.lift_boulders(edit self, cell: Cell) -> ignorable Count {
  claim @quarried == old @quarried and @yard == old @yard + result and @count(:rock, cell) == 0

  lifted = @count(:rock, cell)
  @layers[Int(Grain.rock)].exchange(cell, 0)
  @yard += lifted
  @deepest[cell] = min(@deepest[cell], level_of(@floor, @layers, cell))
  lifted
}
