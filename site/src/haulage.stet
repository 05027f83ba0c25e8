// The loads of rock that have been ordered in a flood, and are still on their way. Their boulders
// count as the yard's until they land.
import shading { Vec2 }
import ./model/riprap { LoadSize }
import ./model/river { step_seconds }

// The wait is counted in whole steps, since the weather's clock rounds, and starts again when a
// flood has passed.
const steps_on_the_way = 300

expect (F32(steps_on_the_way) * step_seconds).is_near(5, 0.0001)

type StepsLeft = Int where 1 <= it <= steps_on_the_way

pub data Load { at: Vec2, boulders: LoadSize, steps_left: StepsLeft = steps_on_the_way }

// How much of its wait is still to come, from 0 to 1.
pub fn Load.share_left(self) -> F32 { F32(@steps_left) / F32(steps_on_the_way) }

pub fn boulders_in(loads: [Load]) -> Int { loads.sum(load => load.boulders) }

// Call this at each of the river's steps. Takes out the loads that are due, and returns them in the
// order that they were given.
pub fn advance(edit loads: List<Load>) -> List<Load> {
  due = loads.filter(load => load.steps_left == 1)
  loads.retain(load => load.steps_left > 1)
  for edit load in loads { load.steps_left -= 1 }
  due
}
