// A cut across the river at one bridge. Heights are in meters.
import ./model/crossing { Crossing }
import ./model/grid { Row, cell_at }
import ./model/river { River }
import ./texels

// One row of the cut. `bed` and `deepest` are the lowest along a pier's length, since that's what
// decides whether it stands. `rock` is how thick the boulders lie, and `armor` is from 0 to 1.
pub data Sounding { bed: F32, deepest: F32, clay: F32, surface: F32, armor: F32, rock: F32 }
pub Sounding is vector

// The cut shows this many rows beyond each abutment.
const margin = 3

// The first row that the cut shows, and how many it shows.
pub fn extent(site: Crossing) -> (F32, F32) {
  (F32(site.north - margin), F32(site.south - site.north + margin * 2))
}

pub fn of(river: River, site: Crossing) -> List<Sounding> {
  List.filled_by(grid.rows, row => sounding(river, site, row))
}

fn sounding(river: River, site: Crossing, row: Row) -> Sounding {
  // Beyond an abutment, the cut goes through the crown of the road.
  reach = if site.north <= row < site.south { 3 } else { 1 }
  cells = List.filled_by(reach * 2, k => cell_at(site.column - reach + k, row))
  lowest = cells.min_by(cell => river.bed.level(cell)) else panic("a row has cells")
  rock = cells.sum(cell => river.bed.count(:rock, cell))
  Sounding {
    bed: meters(river.bed.level(lowest)),
    deepest: meters(cells.map(cell => river.bed.deepest[cell]).min() else panic("a row has cells")),
    clay: meters(river.bed.floor[cell_at(site.column, row)]),
    surface: texels.surface(river, cell_at(site.column - 5, row)),
    armor: river.erosion.armor(river.bed, lowest),
    rock: min(F32(rock) * 0.2, 0.9),
  }
}

fn meters(millimeters: Int) -> F32 { F32(millimeters) / 1000 }
