import shading { vec2 }
import ./model/river { push_sand, with_bridges }

// These are places at Miller's Ford, along the line of its piers' noses.
type Place = Int where 18 <= it <= 40
type Millimeters = Int where 0 <= it <= 700
type Work = tip(Place) | lift(Place) | drift(Millimeters)

const site = Crossing.ford

fn nose_at(row: Place) -> shading.Vec2 { vec2(F32(site.column) - 2.5, F32(row)) }

// All the cells of a row that such a load can reach.
fn cells_of(row: Int) -> List<grid.Cell> { grid.cells_within(site.column - 6, row, 8, 1) }

fn after(works: [Work]) -> River {
  var river = with_bridges([site])
  for work in works {
    match work {
      :tip(row) => river.drop_rock(nose_at(row))
      :lift(row) => river.lift_rock(nose_at(row))
      :drift(millimeters) => {
        // The sand comes down each row, and is left on its rock.
        for row in site.north..site.south {
          for cell in cells_of(row).filter(cell => river.bed.count(:rock, cell) > 0) {
            for from in cell - 12..cell { push_sand(edit river, from, :downstream, millimeters) }
          }
        }
      }
    }
  }

  river
}

test "the cut has no more rock on top of the bed than there is to shelter it" (
  first: Place,
  works: List<Work>,
) {
  set_time_limit(8m)
  river = after([Work.tip(first)] + works[..min(works.size, 5)])
  for row, here in of(river, site) {
    var sheltering: F32 = 0
    for cell in cells_of(row) {
      sheltering += F32(river.bed.count(:rock, cell)) * river.erosion.bareness(river.bed, cell)
    }

    expect here.rock <= sheltering * 0.2001
  }
}

test "all of a load at a pier's nose is in the cut, on top or under as much sand as has come" (
  place: Place,
  millimeters: Millimeters,
) {
  set_time_limit(8m)
  river = after([:tip(place), :drift(millimeters)])
  for row, here in of(river, site) {
    boulders = cells_of(row).sum(cell => river.bed.count(:rock, cell))
    expect here.rock + here.buried >= min(F32(boulders) * 0.1999, 0.9)
    expect (here.buried > 0) == (boulders > 0 and millimeters > 0)
    expect here.buried == 0 or here.cover.is_near(F32(millimeters) / 1000, 0.0001)
    expect millimeters < 175 or here.rock == 0
  }
}

test "buried rock is as deep at the edge of its heap as in the middle" {
  rows = of(after([:tip(30), :drift(600)]), site)
  share = F32(each(1, 5, 9)) / 10
  for row in 20..40 {
    here = rows[row].toward(rows[row + 1], share)
    expect here.buried == 0 or here.cover.is_near(0.6, 0.0001)
  }
}
