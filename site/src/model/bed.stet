// The riverbed, in whole numbers. The current proposes moves, and the bed decides which happen.
import bytes { Bytes }
import ./grid { Cell, Heading, Row }
import ./layer { Count, Layer }
import ./rules

// How hard the flow pulls at the bed, as the speed of smooth water that would pull as hard, in
// centimeters a second.
pub type Strength = Int where 0 <= it <= 2000

// A grain needs flow of its `threshold` to move it, and raises its cell by `millimeters`. So one
// grain of sand stands for a bucketful, and one of rock for a boulder.
pub table Grain | threshold: Strength | millimeters: Int {
  sand          | 55                  | 1
  gravel        | 230                 | 4
  rock          | 520                 | 150
}

// A height in millimeters, measured from a plane that slopes down with the valley.
pub type Level = Int where -100_000 <= it <= 100_000_000
pub type Floor = Int where -100_000 <= it <= 100_000

pub data Move { grain: Grain, from: Cell, heading: Heading, count: Count }

// The river upstream keeps the first cell of a row stocked with `count` of such a grain.
pub data Supply { grain: Grain, row: Row, count: Count } where grain != :rock

// `floor` is the clay under the grains, which no flood can dig. `deepest` is the lowest that each
// cell has ever been. `yard` is the player's rock, out of all that has been `quarried`.
pub type Bed {
  pub readonly floor: List<Floor>,
  layers: [Layer; 3],
  pub readonly deepest: List<Level>,
  pub readonly quarried: Size = 0,
  pub readonly yard: Size = 0,
} where floor.size == grid.cell_count and deepest.size == grid.cell_count
  claim every cell in 0..grid.cell_count { @deepest[cell] <= level_of(@floor, @layers, cell) }
  // Every boulder from the quarry is in the yard, in the river, or past the downstream edge.
  claim @quarried
    == @yard + @layers[Int(Grain.rock)].counts.sum() + @layers[Int(Grain.rock)].went_out
  claim every grain in Grain.all { (@layers[Int(grain)].source == :yard) == (grain == :rock) }
  claim every method {
    rules.records_the_digging(old self, self) and @floor == old @floor
  }

pub Bed is Bytes

pub fn Bed.new(take floor: List<Floor>, take sand: List<Count>, take gravel: List<Count>) -> Bed {
  require floor.size == grid.cell_count
  require sand.size == grid.cell_count and gravel.size == grid.cell_count

  claim every cell: Cell { result.deepest[cell] == result.level(cell) }

  layers = [
    Layer(:upstream, sand),
    Layer(:upstream, gravel),
    Layer(:yard, List.filled(grid.cell_count, 0)),
  ]
  deepest = List.filled_by(grid.cell_count, cell => level_of(floor, layers, cell))
  Bed { floor, layers, deepest }
}

fn level_of(floor: [Floor], layers: [Layer; 3], cell: Cell) -> Level {
  require floor.size == grid.cell_count

  claim never panics

  floor[cell]
    + layers[Int(Grain.sand)].counts[cell] * Grain.sand.millimeters
    + layers[Int(Grain.gravel)].counts[cell] * Grain.gravel.millimeters
    + layers[Int(Grain.rock)].counts[cell] * Grain.rock.millimeters
}

pub fn Bed.level(self, cell: Cell) -> Level { level_of(@floor, @layers, cell) }

pub fn Bed.layer(self, grain: Grain) -> read Layer { @layers[Int(grain)] }

pub fn Bed.count(self, grain: Grain, cell: Cell) -> Count { @layers[Int(grain)].counts[cell] }

// Makes those of the moves that the flow is strong enough for, restocks the upstream edge where
// it's strong enough for that, and records how deep the bed is left.
pub fn Bed.wash(edit self, moves: [Move], strengths: [Strength], inlet: [Supply] = []) {
  require strengths.size == grid.cell_count

  claim rules.leaves_only_in_strong_flow(old self, self, strengths)
  claim rules.arrives_only_in_strong_flow(old self, self, strengths)
  claim rules.crosses_only_at_the_edges(old self, self, strengths)

  for move in moves {
    if strengths[move.from] >= move.grain.threshold {
      @layers[Int(move.grain)].shift(move.from, move.heading, move.count)
    }
  }

  for supply in inlet {
    cell = grid.cell_at(0, supply.row)
    edit grains = @layers[Int(supply.grain)]
    if strengths[cell] >= supply.grain.threshold and supply.count > grains.counts[cell] {
      grains.exchange(cell, supply.count)
    }
  }

  for cell in 0..grid.cell_count {
    @deepest[cell] = min(@deepest[cell], level_of(@floor, @layers, cell))
  }
}

pub fn Bed.quarry(edit self, boulders: u16) {
  @quarried += boulders
  @yard += boulders
}

// Moves a boulder from the yard to a cell, if there is one.
pub fn Bed.drop_boulder(edit self, cell: Cell) -> ignorable Bool {
  claim @quarried == old @quarried
  claim @count(:rock, cell) == (old self).count(:rock, cell) + (if result { 1 } else { 0 })

  there = @count(:rock, cell)
  if @yard == 0 or there == layer.most_in_a_cell { return false }
  @layers[Int(Grain.rock)].exchange(cell, there + 1)
  @yard -= 1
  true
}

// Moves all of a cell's boulders back to the yard, and returns how many there were.
pub fn Bed.lift_boulders(edit self, cell: Cell) -> ignorable Count {
  claim @quarried == old @quarried and @yard == old @yard + result and @count(:rock, cell) == 0

  lifted = @count(:rock, cell)
  @layers[Int(Grain.rock)].exchange(cell, 0)
  @yard += lifted
  @deepest[cell] = min(@deepest[cell], level_of(@floor, @layers, cell))
  lifted
}
