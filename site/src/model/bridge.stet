// A bridge and its piers.
import ./bed { Bed, Level }
import ./crossing { Crossing, Deck }
import ./grid { Cell, cell_at }

// Two supports have to be this many cells apart, from middle to middle.
pub const closest_supports = 4

// A pier's middle is at the top of this row, which leaves room for the cells around it.
pub type PierRow = Int where 2 <= it <= grid.rows - 2

// A pier is two cells wide and four long, and its base is at the level `footing`.
pub data Pier { row: PierRow, footing: Int }

pub data Bridge { site: Crossing, piers: List<Pier> = [] }

// The piers are in order from north to south, and none crowds another or an abutment.
pub spec fn Bridge.is_well_spaced(self) -> Bool {
  every later, pier in @piers {
    @site.north + closest_supports <= pier.row <= @site.south - closest_supports
      and every earlier in 0..later { @piers[earlier].row + closest_supports <= pier.row }
  }
}

pub fn Bridge.new(site: Crossing) -> Bridge { Bridge { site } }

// The cells that the water has to go around.
pub fn cells_under(site: Crossing, row: PierRow) -> List<Cell> {
  claim every cell: Cell { result.has(cell) == is_under(cell, site, row) }

  List.filled_by(8, k => cell_at(site.column - 2 + k % 4, row - 1 + k / 4))
}

pub spec fn is_under(cell: Cell, site: Crossing, row: PierRow) -> Bool {
  -2 <= grid.column_of(cell) - site.column < 2 and -1 <= grid.row_of(cell) - row < 1
}

pub fn Bridge.stands_on(self, cell: Cell) -> Bool {
  @piers.any(pier => cells_under(@site, pier.row).has(cell))
}

// The lowest bed under a pier, or in the ring of cells that touch it.
pub fn lowest_bed(bed: Bed, site: Crossing, row: PierRow) -> Level {
  claim every y in row - 2..row + 2 {
    every x in site.column - 3..site.column + 3 { result <= bed.level(cell_at(x, y)) }
  }

  claim any y in row - 2..row + 2 {
    any x in site.column - 3..site.column + 3 { result == bed.level(cell_at(x, y)) }
  }

  var lowest = bed.level(cell_at(site.column, row))
  for y in row - 2..row + 2 {
    for x in site.column - 3..site.column + 3 { lowest = min(lowest, bed.level(cell_at(x, y))) }
  }

  lowest
}

// Whether the bed has dropped below the pier's footing, in any cell that touches it.
pub spec fn is_undermined(pier: Pier, site: Crossing, bed: Bed) -> Bool {
  any y in pier.row - 2..pier.row + 2 {
    any x in site.column - 3..site.column + 3 { bed.level(cell_at(x, y)) < pier.footing }
  }
}

pub spec fn undermined(bridge: Bridge, bed: Bed) -> [Pier] {
  bridge.piers.filter(pier => is_undermined(pier, bridge.site, bed))
}

pub fn Bridge.is_sound(self, bed: Bed) -> Bool {
  claim result == every pier in @piers { not is_undermined(pier, @site, bed) }

  @piers.all(pier => lowest_bed(bed, @site, pier.row) >= pier.footing)
}

pub fn Bridge.has_room_at(self, row: PierRow) -> Bool {
  @site.north + closest_supports <= row <= @site.south - closest_supports
    and @piers.all(pier => (pier.row - row).abs() >= closest_supports)
}

// Sets a pier if there's room, and sinks its footing below the bed as it is today.
pub fn Bridge.set_pier(edit self, row: PierRow, bed: Bed) -> ignorable Bool {
  claim result == (old self).has_room_at(row) and @site == old @site
  claim if (old self).is_well_spaced() { @is_well_spaced() }
  claim if result {
    @piers.has(Pier { row, footing: lowest_bed(bed, @site, row) - @site.footing })
  } else {
    identical(self, old self)
  }

  claim every pier in old @piers { @piers.has(pier) }
  claim every pier in @piers {
    (old @piers).has(pier) or (pier.row == row and not is_undermined(pier, @site, bed))
  }

  if not @has_room_at(row) { return false }
  pier = Pier { row, footing: lowest_bed(bed, @site, row) - @site.footing }
  @piers.insert(@piers.find_where(other => other.row > row) else @piers.size, pier)
  true
}

pub fn Bridge.remove_pier(edit self, row: PierRow) {
  claim @piers == (old @piers).filter(pier => pier.row != row) and @site == old @site
  claim if (old self).is_well_spaced() { @is_well_spaced() }

  @piers.retain(pier => pier.row != row)
}

// Brings down the piers that have been undermined, and returns them.
pub fn Bridge.topple_undermined(edit self, bed: Bed) -> List<Pier> {
  // A pier fails when the bed drops below its footing, and at no other time.
  claim every pier in old @piers { @piers.has(pier) == not is_undermined(pier, @site, bed) }
  claim result == undermined(old self, bed)
  claim every pier in @piers { (old @piers).has(pier) }
  claim @site == old @site
  claim if (old self).is_well_spaced() { @is_well_spaced() }

  site = @site
  fallen = @piers.filter(pier => lowest_bed(bed, site, pier.row) < pier.footing)
  @piers.retain(pier => lowest_bed(bed, site, pier.row) >= pier.footing)
  fallen
}

// The gap between two supports, which has a deck if it's short enough.
pub data Span { north: Int, south: Int, has_deck: Bool }

pub fn Bridge.spans(self) -> List<Span> {
  var spans = List<Span>(), north: Int = @site.north
  for south in @piers.map(pier => Int(pier.row)) + [Int(@site.south)] {
    spans.push(Span { north, south, has_deck: south - north <= @site.deck.longest_span })
    north = south
  }

  spans
}

pub fn Bridge.is_open(self) -> Bool { @spans().all(span => span.has_deck) }

// The fewest piers that would carry the deck, evenly spaced.
pub fn even_rows(site: Crossing) -> List<PierRow> {
  even_rows_between(site.north, site.south, site.deck)
}

fn even_rows_between(north: Int, south: Int, deck: Deck) -> List<PierRow> {
  length = south - north
  spans = length.ceil_div(deck.longest_span)
  List.filled_by(spans - 1, k => PierRow(north + (length * (k + 1) + spans / 2) / spans))
}

// Where a closed bridge's next pier should go. Its even places come first. Once none of those has
// room, a gap that's too long is divided evenly, which takes the fewest piers.
pub fn Bridge.next_pier_row(self) -> PierRow? {
  claim (result is none) == @is_open()
  claim if @is_well_spaced() and result is some(row) { @has_room_at(row) }

  gap = try @spans().first_where(span => not span.has_deck)
  even_rows(@site).first_where(row => @has_room_at(row))
    else even_rows_between(gap.north, gap.south, @site.deck)[0]
}
