// How a load of the player's rock settles on the bed, and how it's picked up again.
import shading { Vec2 }
import ./bed { Bed }
import ./bridge { Bridge }
import ./grid { Cell }
import ./rules
import ./valley

pub const boulders_in_a_load = 12

pub type LoadSize = Int where 1 <= it <= boulders_in_a_load

// Rock is tipped and lifted within this many cells of the aim.
pub const reach: F32 = 2.6

// This repeats `reach`, so that a change to that is noticed.
pub spec fn is_near(cell: Cell, at: Vec2) -> Bool { (valley.middle_of(cell) - at).length() <= 2.6 }

pub spec fn moves_rock_only_near(at: Vec2, before: Bed, after: Bed) -> Bool {
  every cell: Cell {
    is_near(cell, at) or after.count(:rock, cell) == before.count(:rock, cell)
  }
}

// The cells in reach of a place, apart from those that a pier stands on.
fn cells_near(at: Vec2, bridges: [Bridge]) -> List<Cell> {
  claim every cell in result { is_near(cell, at) }

  (x, y) = (at.x.to_int_clamped(-9, grid.columns + 9), at.y.to_int_clamped(-9, grid.rows + 9))
  grid.cells_within(x - 3, y - 3, 7, 7).filter(cell => {
    (valley.middle_of(cell) - at).length() <= reach
      and not bridges.any(standing => standing.stands_on(cell))
  })
}

// Whether rock that's tipped at a place has anywhere to settle.
pub fn has_room_at(at: Vec2, bridges: [Bridge]) -> Bool { not cells_near(at, bridges).is_empty() }

// Each boulder rolls to the nearest cell that isn't paved yet. Returns how many were dropped.
pub fn drop_load(
  edit bed: Bed,
  at: Vec2,
  bridges: [Bridge],
  boulders: LoadSize = boulders_in_a_load,
) -> Int {
  claim rules.moves_only_the_players_rock(old bed, bed) and rules.takes_no_rock(old bed, bed)
  claim moves_rock_only_near(at, old bed, bed)
  claim bed.deepest == old bed.deepest
  claim 0 <= result <= boulders and bed.yard == old bed.yard - result
  claim result > 0 or identical(bed, old bed)

  cells = cells_near(at, bridges)
  for dropped in 0..boulders {
    invariant bed.yard == old bed.yard - dropped

    lowest = cells.min_by(cell => {
      (bed.count(:rock, cell) / 2, ((valley.middle_of(cell) - at).length() * 100).to_int_clamped())
    }) else return dropped

    if not bed.drop_boulder(lowest) { return dropped }
  }

  boulders
}

// Returns how many boulders went back to the yard.
pub fn lift(edit bed: Bed, at: Vec2) -> Int {
  claim rules.moves_only_the_players_rock(old bed, bed) and rules.takes_no_rock(bed, old bed)
  claim moves_rock_only_near(at, old bed, bed)
  claim rules.records_the_digging(old bed, bed)
  claim result >= 0 and bed.yard == old bed.yard + result
  claim result > 0 or identical(bed, old bed)

  var lifted = 0
  for cell in cells_near(at, []) { lifted += bed.lift_boulders(cell) }
  lifted
}
