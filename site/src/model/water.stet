// The water, by the shallow-water equations on a staggered grid. Each cell has a depth, and each
// face between two cells has a velocity. Lengths are in meters, and times in the river's seconds.
import bytes { Bytes }
import shading { Vec2, vec2 }
import ./grid { Cell, Heading, cell_at, columns, rows }

// One step is this long, so at 60 steps a second the river runs at about seven times life's speed.
pub const step_seconds: F32 = 0.12

const gravity: F32 = 9.8
const valley_slope: F32 = 0.006
const per_cell: F32 = step_seconds / F32(grid.cell_meters)

// A film of water that's thinner than this doesn't flow.
pub const film: F32 = 0.04

pub const wall_height: F32 = 12

// These two keep a wave from crossing more than a cell in a step, which would make it blow up.
const top_speed: F32 = 5.5
const deepest_face: F32 = 8

// The side streams bring this share of a flood's rise, and the rest comes down the channel.
const side_stream_share: F32 = 0.8

// `east` and `south` are the velocities through each cell's downstream and south faces. `stages`
// are the levels that the river would have in each column, if nothing were in its way.
pub type Water {
  pub ground: List<F32>,
  pub roughness: List<F32>,
  pub readonly depth: List<F32>,
  east: List<F32>,
  south: List<F32>,
  spare_east: List<F32>,
  spare_south: List<F32>,
  pub readonly stages: List<F32>,
}
  where depth.size == grid.cell_count
    and east.size == depth.size
    and south.size == depth.size
    and spare_east.size == depth.size
    and spare_south.size == depth.size

pub Water is Bytes

pub fn Water.new(take ground: List<F32>, stage: F32) -> Water {
  require ground.size == grid.cell_count

  depth = ground.map(height => max(stage - height, 0))
  still: List<F32> = List.filled(grid.cell_count, 0)
  Water {
    roughness: List.filled(grid.cell_count, 1),
    east: depth.map(meters => (gravity * valley_slope * meters / drag(max(meters, film))).sqrt()),
    south: still,
    spare_east: still,
    spare_south: still,
    stages: List.filled(columns, stage),
    ground,
    depth,
  }
}

// Shallow water feels the bed more than deep water does.
fn drag(depth: F32) -> F32 { 0.022 + 0.035 / depth }

pub fn Water.surface(self, cell: Cell) -> F32 { @ground[cell] + @depth[cell] }

// To the water, a pier is dry ground that's too high for any flood.
pub fn Water.wall_off(edit self, cell: Cell) { (@ground[cell], @depth[cell]) = (wall_height, 0) }

// How fast the water leaves a cell by one face. It's negative where the water comes in.
pub fn Water.outflow(self, cell: Cell, heading: Heading) -> F32 {
  match heading {
    :downstream => @east[cell]
    :upstream => -@east[if grid.column_of(cell) > 0 { cell - 1 } else { cell }]
    :south => @south[cell]
    :north => if cell >= columns { -@south[cell - columns] } else { 0 }
  }
}

pub fn Water.velocity(self, cell: Cell) -> Vec2 {
  vec2(
    (@outflow(cell, :downstream) - @outflow(cell, :upstream)) / 2,
    (@outflow(cell, :south) - @outflow(cell, :north)) / 2,
  )
}

// The first and last rows are dry land, and the first and last columns are held at their stages.
pub fn Water.step(edit self, take stages: List<F32>) {
  @accelerate()
  @pour(stages)
  @stages = stages
  for row in 0..rows {
    (first, last) = (cell_at(0, row), cell_at(columns - 1, row))
    @depth[first] = max(@stages[0] - @ground[first], 0)
    @depth[last] = max(@stages[columns - 1] - @ground[last], 0)
    @east[last] = if @depth[last] > film { max(@east[last - 1], 0) } else { 0 }
  }
}

fn Water.accelerate(edit self) {
  for row in 1..rows - 1 {
    first = cell_at(0, row)
    for cell in first + 1..first + columns - 1 {
      @spare_east[cell] = @next_velocity(cell, 1, columns, @east, @south, valley_slope)
      @spare_south[cell] = @next_velocity(cell, columns, 1, @south, @east, 0)
    }

    @spare_east[first] = if @depth[first] > film { max(@spare_east[first + 1], 0) } else { 0 }
  }

  swap(edit @east, edit @spare_east)
  swap(edit @south, edit @spare_south)
}

type Stride = Int where 1 <= it <= columns

// The new velocity through the face between `cell` and `cell + ahead`. `along` has the velocities
// in that direction, and `across` has those toward `cell + aside`.
inline fn Water.next_velocity(
  self,
  cell: Cell,
  ahead: Stride,
  aside: Stride,
  along: [F32],
  across: [F32],
  slope: F32,
) -> F32 {
  next = cell + ahead
  (here, there) = (@surface(cell), @surface(next))
  depth = max(here, there) - max(@ground[cell], @ground[next])
  if depth < film { return 0 }

  // Water carries its own momentum, so a face takes on the velocity of those that flow toward it.
  forward = along[cell]
  sideways = (across[cell] + across[next] + across[cell - aside] + across[next - aside]) / 4
  behind = if forward > 0 { along[cell - ahead] } else { along[next] }
  beside = if sideways > 0 { along[cell - aside] } else { along[cell + aside] }
  carried = (behind - forward) * forward.abs() + (beside - forward) * sideways.abs()

  pushed =
    forward + (carried + gravity * (here - there)) * per_cell + gravity * slope * step_seconds
  speed = (forward * forward + sideways * sideways).sqrt()
  friction = drag(depth) * @roughness[cell] * speed / depth
  (pushed / (1 + friction * step_seconds)).clamp(-top_speed, top_speed)
}

// How much water goes from one cell to the next at this velocity.
inline fn Water.discharge(self, cell: Cell, next: Cell, velocity: F32) -> F32 {
  surface = if velocity > 0 { @surface(cell) } else { @surface(next) }
  velocity * (surface - max(@ground[cell], @ground[next])).clamp(0, deepest_face)
}

// Moves water through the faces. The spare lists are free by now, so they hold the discharges.
fn Water.pour(edit self, stages: [F32]) {
  for cell in columns..grid.cell_count - columns {
    @spare_east[cell] = @discharge(cell, cell + 1, @east[cell])
    @spare_south[cell] = @discharge(cell, cell + columns, @south[cell])
  }

  for row in 1..rows - 1 {
    for column in 1..columns - 1 {
      cell = cell_at(column, row)
      from_upstream = @spare_east[cell - 1] - @spare_east[cell]
      from_the_sides = @spare_south[cell - columns] - @spare_south[cell]

      // A puddle that's left behind soaks away.
      rise = (stages[column] - @stages[column]) * side_stream_share
      gain = if @depth[cell] > film * 2 { rise } else { -0.0002 }
      @depth[cell] = max(@depth[cell] + (from_upstream + from_the_sides) * per_cell + gain, 0)
    }
  }
}
