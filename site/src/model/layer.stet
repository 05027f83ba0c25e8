// Where all the grains of one size are. Other modules can change a Layer only through these
// methods, so its count is exact whatever they do.
import bytes { Bytes }
import ./grid { Cell, Heading }

// No cell comes near this, but a bound keeps the counts in 32 bits.
pub const most_in_a_cell = 100_000
pub type Count = Int where 0 <= it <= most_in_a_cell

// Where new grains come from. Only those from the yard are tipped in and lifted out by hand.
pub type Source = upstream | yard

// `came_in` is what has been put in from outside, less what has been taken back by hand, and
// `went_out` is what has crossed the downstream edge.
pub type Layer {
  pub readonly source: Source,
  pub readonly counts: List<Count>,
  pub readonly at_first: Int,
  pub readonly came_in: Int = 0,
  pub readonly went_out: Int = 0,
} where counts.size == grid.cell_count
  // No grain is ever created or lost.
  claim @counts.sum() == @at_first + @came_in - @went_out
  claim every method { @source == old @source and @at_first == old @at_first }
  // The count would balance wherever grains came and went, so these two say where that can be.
  claim every method {
    if @source == :upstream and @came_in != old @came_in {
      @came_in > old @came_in and differs_only_in(0, old @counts, @counts)
    }
  }
  claim every method {
    if @went_out != old @went_out {
      @went_out > old @went_out and differs_only_in(grid.columns - 1, old @counts, @counts)
    }
  }

pub Layer is Bytes

pub spec fn differs_only_in(column: Int, before: [Count], after: [Count]) -> Bool {
  before.size == after.size
    and every cell in 0..after.size { cell % grid.columns == column or after[cell] == before[cell] }
}

pub fn Layer.new(source: Source, take counts: List<Count>) -> Layer {
  require counts.size == grid.cell_count

  Layer { source, at_first: counts.sum(), counts }
}

// Moves up to `wanted` grains to the next cell. The downstream edge is the only way out.
pub fn Layer.shift(edit self, from: Cell, heading: Heading, wanted: Count) {
  spec to = grid.neighbor(from, heading)

  claim @came_in == old @came_in
  claim 0 <= (old @counts)[from] - @counts[from] <= wanted
  claim every cell: Cell { cell == from or @counts[cell] >= (old @counts)[cell] }
  claim every cell: Cell {
    cell == from or to == cell or @counts[cell] == (old @counts)[cell]
  }

  claim @went_out == old @went_out or grid.column_of(from) == grid.columns - 1

  lifted = min(wanted, @counts[from])
  if grid.neighbor(from, heading) is some(next) {
    moved = min(lifted, most_in_a_cell - @counts[next])
    @counts[from] -= moved
    @counts[next] += moved
  } else if heading == :downstream {
    @counts[from] -= lifted
    @went_out += lifted
  }
}

// Puts grains in from outside, or takes them back, to leave the cell with exactly `count`.
pub fn Layer.exchange(edit self, cell: Cell, count: Count) {
  proved require @source == :yard or (grid.column_of(cell) == 0 and count >= @counts[cell])

  @came_in += count - @counts[cell]
  @counts[cell] = count
}
