// The river's cells as four numbers each, ready for the textures in draw/fields.stet.
import shading { saturate }
import ./model/bridge
import ./model/grid { Cell }
import ./model/river { River }
import ./model/water

// `digging` is what the lasting layer shows in each cell.
pub fn of_ground(river: River, digging: [F32]) -> List<F32> {
  var numbers = List<F32>()
  for cell in 0..grid.cell_count {
    height = F32(river.bed.level(cell)) / 1000
    looseness = saturate(F32(river.bed.count(:sand, cell)) / 500)
    numbers.extend([height, looseness, river.erosion.armor(river.bed, cell), digging[cell]])
  }

  // Nothing digs under a pier, and blending with that would make the hole around it look shallower
  // than it is. So those cells are drawn like the ones beside them.
  for standing in river.bridges {
    for pier in standing.piers {
      for cell in bridge.cells_under(standing.site, pier.row) {
        beside = if grid.row_of(cell) < pier.row {
          cell - grid.columns
        } else {
          cell + grid.columns
        }

        for k in 0..4 { numbers[cell * 4 + k] = numbers[beside * 4 + k] }
      }
    }
  }

  numbers
}

pub fn of_flow(river: River) -> List<F32> {
  var numbers = List<F32>()
  for cell in 0..grid.cell_count {
    velocity = river.water.velocity(cell)
    strength = F32(river.erosion.strengths[cell]) / 100
    numbers.extend([velocity.x, velocity.y, surface(river, cell), strength])
  }

  numbers
}

// A dry cell is given the surface that the water beside it has, so that the shore falls between
// two cells wherever the ground crosses that level.
pub fn surface(river: River, cell: Cell) -> F32 {
  if river.water.depth[cell] > water.film * 2 { return river.water.surface(cell) }
  min(river.water.stages[grid.column_of(cell)], river.water.ground[cell] - 0.05)
}
