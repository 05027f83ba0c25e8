// The rules about how the bed and the piers may change, each stated once. The bed or a bridge
// proves them, and each caller up to world.stet claims them again. `before` and `after` are the bed
// at the two ends of a change, and `strengths` is the flow that it went by.
import ./bed { Bed, Grain, Strength }
import ./bridge { Bridge, is_undermined }
import ./erosion { Erosion }
import ./grid { Cell }
import ./pull
import ./water { Water }

// ## What the flow may move

// No grain leaves a cell where the flow is too weak for its size.
pub spec fn leaves_only_in_strong_flow(before: Bed, after: Bed, strengths: [Strength]) -> Bool {
  every grain: Grain {
    every cell: Cell {
      is_strong(cell, grain, strengths) or after.count(grain, cell) >= before.count(grain, cell)
    }
  }
}

// A grain arrives only from next door, or over the upstream edge, and only in flow that can move
// it.
pub spec fn arrives_only_in_strong_flow(before: Bed, after: Bed, strengths: [Strength]) -> Bool {
  every grain: Grain {
    every cell: Cell {
      after.count(grain, cell) <= before.count(grain, cell)
        or is_supplied(cell, grain, strengths)
        or (grain != :rock and grid.column_of(cell) == 0 and is_strong(cell, grain, strengths))
    }
  }
}

// Sand and stones are counted in only if the flow at the upstream edge can bring them, and grains
// are counted out only if the flow at the downstream edge can take them. The river brings no
// boulders.
pub spec fn crosses_only_at_the_edges(before: Bed, after: Bed, strengths: [Strength]) -> Bool {
  every grain: Grain {
    (was, now) = (before.layer(grain), after.layer(grain))
    now.at_first == was.at_first
      and now.came_in >= was.came_in
      and now.went_out >= was.went_out
      and (now.came_in == was.came_in or (grain != :rock and is_strong_in(0, grain, strengths)))
      and (now.went_out == was.went_out or is_strong_in(grid.columns - 1, grain, strengths))
  }
}

pub spec fn is_strong(cell: Int, grain: Grain, strengths: [Strength]) -> Bool {
  0 <= cell < strengths.size and strengths[cell] >= grain.threshold
}

pub spec fn is_strong_in(column: Int, grain: Grain, strengths: [Strength]) -> Bool {
  any cell: Cell {
    grid.column_of(cell) == column and is_strong(cell, grain, strengths)
  }
}

// Whether any of the four cells around this one has flow that can move such a grain.
pub spec fn is_supplied(cell: Cell, grain: Grain, strengths: [Strength]) -> Bool {
  any from in 0..strengths.size {
    strengths[from] >= grain.threshold and grid.are_adjacent(from, cell)
  }
}

// ## Dry ground and still water

// A cell that's dry, in still water or under a pier loses no grain.
pub spec fn spares_slack_cells(before: Bed, after: Bed, water: Water, bridges: [Bridge]) -> Bool {
  every cell: Cell {
    if is_slack(cell, water, bridges, before) or is_under_a_pier(cell, bridges) {
      every grain: Grain { after.count(grain, cell) >= before.count(grain, cell) }
    }
  }
}

// Whether nothing can be pulling at a cell. The water that stops dead against a pier or a boulder
// does pull, by its whirl, so those only count as slack if the whole river is still.
pub spec fn is_slack(cell: Cell, water: Water, bridges: [Bridge], bed: Bed) -> Bool {
  pull.is_dry(cell, water)
    or pull.is_all_still(water)
    or (pull.is_still(cell, water) and is_in_the_open(cell, bridges, bed))
}

pub spec fn is_in_the_open(cell: Cell, bridges: [Bridge], bed: Bed) -> Bool {
  (every standing in bridges {
    every pier in standing.piers { not pull.is_near_pier(cell, standing.site, pier) }
  })
    and (every rock: Cell {
      bed.count(:rock, rock) == 0 or not pull.is_near_rock(cell, rock)
    })
}

pub spec fn is_under_a_pier(cell: Cell, bridges: [Bridge]) -> Bool {
  any standing in bridges {
    any pier in standing.piers { bridge.is_under(cell, standing.site, pier.row) }
  }
}

// ## The record

// The record deepens to where the bed is now, and no further, and it never fades.
pub spec fn records_the_digging(before: Bed, after: Bed) -> Bool {
  every cell: Cell {
    after.deepest[cell] == min(before.deepest[cell], after.level(cell))
  }
}

// ## What the player may move

// The sand and the stones are as they were, and no boulder has left the quarry or the valley.
pub spec fn moves_only_the_players_rock(before: Bed, after: Bed) -> Bool {
  identical(after.layer(:sand), before.layer(:sand))
    and identical(after.layer(:gravel), before.layer(:gravel))
    and after.quarried == before.quarried
    and after.layer(:rock).went_out == before.layer(:rock).went_out
}

pub spec fn takes_no_rock(before: Bed, after: Bed) -> Bool {
  every cell: Cell { after.count(:rock, cell) >= before.count(:rock, cell) }
}

// ## Rock

// A boulder that has just come to a cell lies on top, with no sand over it.
pub spec fn leaves_new_rock_bare(before: Bed, after: Bed, erosion: Erosion) -> Bool {
  every cell: Cell {
    after.count(:rock, cell) <= before.count(:rock, cell) or erosion.bareness(after, cell) == 1
  }
}

// Nor does any sand come to lie over a cell that was bare.
pub spec fn buries_nothing(before: Bed, was: Erosion, after: Bed, now: Erosion) -> Bool {
  every cell: Cell {
    if was.bareness(before, cell) == 1 { now.bareness(after, cell) == 1 }
  }
}

// ## The piers

// Every undermined pier has gone, and every other one is as it was.
pub spec fn keeps_just_the_sound(before: [Bridge], after: [Bridge], bed: Bed) -> Bool {
  after.size == before.size and every k, was in before {
    every pier in was.piers {
      after[k].piers.has(pier) == not is_undermined(pier, was.site, bed)
    }
  }
}

pub spec fn adds_no_pier(before: [Bridge], after: [Bridge]) -> Bool {
  after.size == before.size and every k, now in after {
    every pier in now.piers { before[k].piers.has(pier) }
  }
}

// While a pier is undermined, no grain moves, so its hole can't fill before it falls.
pub spec fn hides_no_undermining(before: Bed, after: Bed, bridges: [Bridge]) -> Bool {
  not has_undermined_pier(bridges, before)
    or every grain: Grain { identical(after.layer(grain), before.layer(grain)) }
}

// Once the bed is below a footing, it stays there for as long as that pier stands.
pub spec fn saves_no_undermined_pier(before: Bed, after: Bed, bridges: [Bridge]) -> Bool {
  every standing in bridges {
    every pier in standing.piers {
      if is_undermined(pier, standing.site, before) { is_undermined(pier, standing.site, after) }
    }
  }
}

pub spec fn has_undermined_pier(bridges: [Bridge], bed: Bed) -> Bool {
  any standing in bridges {
    any pier in standing.piers { is_undermined(pier, standing.site, bed) }
  }
}
