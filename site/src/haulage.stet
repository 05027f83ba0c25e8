// The loads of rock that have been ordered in a flood, and are still on their way. Their boulders
// count as the yard's until they land.
import shading { Vec2 }
import ./model/grid { Cell }
import ./model/riprap { LoadSize }
import ./model/river { River, step_seconds }
import ./model/rules

// The wait is counted in whole steps, since the weather's clock rounds, and starts again when a
// flood has passed.
const steps_on_the_way = 300

expect (F32(steps_on_the_way) * step_seconds).is_near(5, 0.0001)

type StepsLeft = Int where 1 <= it <= steps_on_the_way

pub data Load { at: Vec2, boulders: LoadSize, steps_left: StepsLeft = steps_on_the_way }

// How much of its wait is still to come, from 0 to 1.
pub fn Load.share_left(self) -> F32 { F32(@steps_left) / F32(steps_on_the_way) }

pub fn boulders_in(loads: [Load]) -> Int { loads.sum(load => load.boulders) }

// The loads whose wait ends with the next step, and the others as that step leaves them.
pub spec fn due_of(loads: [Load]) -> [Load] { loads.filter(load => load.steps_left == 1) }

pub spec fn a_step_on(loads: [Load]) -> [Load] {
  loads
    .filter(load => load.steps_left > 1)
    .map(load => Load { ..load, steps_left: load.steps_left - 1 })
}

// Whether the bed has changed only by gaining rock from these loads, bare and where they were
// aimed.
pub spec fn lands_only(loads: [Load], before: River, after: River) -> Bool {
  (was, now) = (before.bed, after.bed)
  rules.moves_only_the_players_rock(was, now)
    and rules.takes_no_rock(was, now)
    and rules.leaves_new_rock_bare(was, now, after.erosion)
    and rules.buries_nothing(was, before.erosion, now, after.erosion)
    and now.deepest == was.deepest
    and was.yard - now.yard <= boulders_in(loads)
    and every cell: Cell {
      now.count(:rock, cell) == was.count(:rock, cell)
        or any load in loads { riprap.is_near(cell, load.at) }
    }
}

// Call this at each of the river's steps. Takes out the loads that are due, and returns them in the
// order that they were given.
pub fn advance(edit loads: List<Load>) -> List<Load> {
  claim identical(result[..], due_of(old loads)) and identical(loads[..], a_step_on(old loads))
  claim boulders_in(result) + boulders_in(loads) == boulders_in(old loads)

  due = loads.filter(load => load.steps_left == 1)
  loads.retain(load => load.steps_left > 1)
  for edit load in loads { load.steps_left -= 1 }
  due
}

pub fn land(loads: [Load], edit river: River) {
  claim lands_only(loads, old river, river)
  claim if loads.is_empty() { identical(river, old river) }
  claim every cell: Cell { river.bed.level(cell) >= old river.bed.level(cell) }
  claim if not rules.has_undermined_pier(old river.bridges, old river.bed) {
    not rules.has_undermined_pier(river.bridges, river.bed)
  }

  for k, load in loads {
    invariant lands_only(loads[..k], old river, river)

    river.drop_rock(load.at, boulders: load.boulders)
  }
}
