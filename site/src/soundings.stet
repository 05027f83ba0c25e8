// What the cut across the river shows of the bed and the water, row by row. Heights are in meters.
import shading { mix, saturate }
import ./model/crossing { Crossing }
import ./model/grid { Row, cell_at }
import ./model/river { River }
import ./texels

// One row of the cut. `bed` and `deepest` are the lowest along a pier's length, since that's what
// decides whether it stands. `armor` is from 0 to 1. `rock` is how thick the boulders lie on top of
// the bed, and `buried` is how thick they lie under it, with `cover` of sand over them.
pub data Sounding {
  bed: F32,
  deepest: F32,
  clay: F32,
  surface: F32,
  armor: F32,
  rock: F32,
  buried: F32,
  cover: F32,
}

pub Sounding is vector

// The cut shows this many rows beyond each abutment.
const margin = 3

// A load at a pier's nose spreads this many cells farther upstream than those that touch the pier.
const apron = 2

// The first row that the cut shows, and how many it shows.
pub fn extent(site: Crossing) -> (F32, F32) {
  (F32(site.north - margin), F32(site.south - site.north + margin * 2))
}

pub fn of(river: River, site: Crossing) -> List<Sounding> {
  List.filled_by(grid.rows, row => sounding(river, site, row))
}

fn sounding(river: River, site: Crossing, row: Row) -> Sounding {
  // Beyond an abutment, the cut goes through the crown of the road.
  reach = if site.north <= row < site.south { 3 } else { 1 }
  cells = List.filled_by(reach * 2, k => cell_at(site.column - reach + k, row))
  lowest = cells.min_by(cell => river.bed.level(cell)) else panic("a row has cells")
  var bare: F32 = 0, buried: F32 = 0, burden: F32 = 0
  for cell in grid.cells_within(site.column - reach - apron, row, u8(reach * 2 + apron), 1) {
    // Rock sinks out of the heap as the sand comes, and is all under once it's lost half its worth.
    boulders = F32(river.bed.count(:rock, cell))
    under = boulders * saturate(2 - 2 * river.erosion.bareness(river.bed, cell))
    bare += boulders - under
    buried += under
    burden += under * meters(river.erosion.sand_over_rock(river.bed, cell))
  }

  Sounding {
    bed: meters(river.bed.level(lowest)),
    deepest: meters(cells.map(cell => river.bed.deepest[cell]).min() else panic("a row has cells")),
    clay: meters(river.bed.floor[cell_at(site.column, row)]),
    surface: texels.surface(river, cell_at(site.column - 5, row)),
    armor: river.erosion.armor(river.bed, lowest),
    rock: thickness_of(bare),
    buried: thickness_of(buried),
    cover: if buried > 0 { burden / buried } else { 0 },
  }
}

fn thickness_of(boulders: F32) -> F32 { min(boulders * 0.2, 0.9) }

// The cut part of the way from one row to the next. A row with no buried rock has no say in how
// deep that lies, or the edge of a buried heap would be drawn up to the bed.
pub fn Sounding.toward(self, next: Sounding, share: F32) -> Sounding {
  between = self + (next - self) * share
  weight = next.buried * share / max(between.buried, 0.0001)
  Sounding { ..between, cover: mix(@cover, next.cover, weight) }
}

fn meters(millimeters: Int) -> F32 { F32(millimeters) / 1000 }
