// Works out how many grains the flow would carry from each cell, and which way. These are only
// proposals, so no mistake here can lose a grain, or move one that the flow is too weak for.
import bytes { Bytes }
import shading { saturate, smoothstep }
import ./bed { Bed, Grain, Move, Strength, Supply }
import ./bridge { Bridge }
import ./grid { Cell, Heading }
import ./layer { Count }
import ./pull { Pull }
import ./rules
import ./water { Water }

// The millimeters of a grain that leave a cell in one sweep, for each unit by which the square of
// the flow's speed is over what that grain needs.
table mobility(grain: Grain) -> F32 {
  :sand   => 5.5
  :gravel => 0.25
  :rock   => 0.15
}

// How readily a grain in motion rolls down the side of a hole or a heap, for each meter of drop.
// It counts for less in a stronger flow, which can drive grains uphill.
const rolling: F32 = 2.5

// This many loose stones, or this many boulders, pave a cell.
const stones_to_pave: F32 = 30
const boulders_to_pave: F32 = 2

// This many millimeters of sand bury a paving of rock.
const burial: F32 = 350

// `first_levels` is the bed before any flood, in millimeters. `bedding` is how much sand is under
// each cell's rock, so that any more is on top of it. `inlet` keeps the upstream edge as it was at
// first.
pub type Erosion {
  pub readonly first_levels: List<F32>,
  pub readonly strengths: List<Strength>,
  stones_per_sand: List<F32>,
  bedding: List<Count>,
  inlet: List<Supply>,
  sweeps: u32 = 0,
} where strengths.size == grid.cell_count and bedding.size == grid.cell_count

pub Erosion is Bytes

pub fn Erosion.new(bed: Bed) -> Erosion {
  var inlet = List<Supply>()
  for row in 0..grid.rows {
    for grain in [Grain.sand, :gravel] {
      inlet.push(Supply { grain, row, count: bed.count(grain, grid.cell_at(0, row)) })
    }
  }

  Erosion {
    first_levels: List.filled_by(grid.cell_count, cell => F32(bed.level(cell))),
    strengths: List.filled(grid.cell_count, 0),
    stones_per_sand: List.filled_by(
      grid.cell_count,
      cell => F32(bed.count(:gravel, cell)) / F32(max(bed.count(:sand, cell), 1)),
    ),
    bedding: bed.layer(:sand).counts,
    inlet,
  }
}

// How many meters the bed is below where it began.
pub fn Erosion.dug(self, bed: Bed, cell: Cell) -> F32 {
  (@first_levels[cell] - F32(bed.level(cell))) / 1000
}

// How much of a cell is paved with stones, from 0 to 1. They begin mixed into the sand, are left on
// top when it's carried off, and are hidden again when it comes back.
pub fn Erosion.armor(self, bed: Bed, cell: Cell) -> F32 {
  buried = F32(bed.count(:sand, cell)) * @stones_per_sand[cell]
  saturate((F32(bed.count(:gravel, cell)) - buried) / stones_to_pave)
}

// How many millimeters of sand have come to a cell since its rock did.
pub fn Erosion.sand_over_rock(self, bed: Bed, cell: Cell) -> Int {
  bed.count(:sand, cell) - @bedding[cell]
}

// How much of a cell's rock shows above the sand, from 0 to 1.
pub fn Erosion.bareness(self, bed: Bed, cell: Cell) -> F32 {
  saturate(1 - F32(@sand_over_rock(bed, cell)) / burial)
}

// How much of a cell is paved with bare rock, from 0 to 1.
pub fn Erosion.rock_cover(self, bed: Bed, cell: Cell) -> F32 {
  boulders = bed.count(:rock, cell)
  if boulders == 0 {
    0
  } else {
    saturate(F32(boulders) / boulders_to_pave) * @bareness(bed, cell)
  }
}

// Lets the flow work on the bed for one sweep, which does the work of `haste` of them.
pub fn Erosion.sweep(edit self, edit bed: Bed, water: Water, bridges: [Bridge], haste: F32) {
  // These carry the bed's rules up to River.step. `strengths` is the flow that this sweep went by.
  claim rules.leaves_only_in_strong_flow(old bed, bed, @strengths)
  claim rules.arrives_only_in_strong_flow(old bed, bed, @strengths)
  claim rules.crosses_only_at_the_edges(old bed, bed, @strengths)
  claim rules.records_the_digging(old bed, bed)
  claim rules.leaves_new_rock_bare(old bed, bed, self)
  claim every cell: Cell {
    if rules.is_slack(cell, water, bridges, old bed) { @strengths[cell] == 0 }
  }

  @sweeps = @sweeps +% 1
  @strengths = @measure_pull(bed, water, bridges).strengths()
  rock_before = copy bed.layer(:rock).counts
  bed.wash(@propose(bed, water, haste), @strengths, inlet: @inlet)
  @settle_rock(bed, rock_before)
}

// Call this whenever boulders may have come to a cell. They land on top of its sand. After that
// they settle as the sand goes from under them, and don't come up again.
pub fn Erosion.settle_rock(edit self, bed: Bed, rock_before: [Count]) {
  require rock_before.size == grid.cell_count

  claim every cell: Cell {
    bed.count(:rock, cell) <= rock_before[cell] or @bareness(bed, cell) == 1
  }

  claim rules.buries_nothing(bed, old self, bed, self)

  for cell in 0..grid.cell_count {
    (sand, rock) = (bed.count(:sand, cell), bed.count(:rock, cell))
    is_on_top = rock == 0 or rock > rock_before[cell]
    @bedding[cell] = if is_on_top { sand } else { min(@bedding[cell], sand) }
  }
}

fn Erosion.measure_pull(self, bed: Bed, water: Water, bridges: [Bridge]) -> Pull {
  claim every cell: Cell {
    if rules.is_slack(cell, water, bridges, bed) { result.squares[cell] == 0 }
  }

  var pull = Pull(water)
  for bridge in bridges {
    for pier in bridge.piers {
      pull.add_pier(
        bridge.site,
        pier,
        water,
        cell => @dug(bed, cell),
        cell => @rock_cover(bed, cell),
      )
    }
  }

  for cell in 0..grid.cell_count {
    if bed.count(:rock, cell) > 0 { pull.add_rock(cell, @rock_cover(bed, cell), water) }
  }

  pull
}

fn Erosion.propose(self, bed: Bed, water: Water, haste: F32) -> List<Move> {
  dug = List.filled_by(grid.cell_count, cell => @dug(bed, cell))
  var moves = List<Move>()
  for from in 0..grid.cell_count {
    if @strengths[from] < Grain.sand.threshold { continue }
    loads = Grain.all.map(grain => @load(grain, bed, from) * haste)
    speed = water.velocity(from).length() + 0.1
    roll = rolling / (F32(@strengths[from]) / 100).powi(2)
    for heading in Heading.all {
      share = share_toward(heading, from, speed, roll, water, dug)
      for grain in Grain.all {
        count = @round(loads[Int(grain)] * share, from, heading, grain)
        if count > 0 { moves.push(Move { grain, from, heading, count }) }
      }
    }
  }

  moves
}

// How many of a cell's grains of one size the flow lifts. Larger ones shelter the smaller.
fn Erosion.load(self, grain: Grain, bed: Bed, cell: Cell) -> F32 {
  (speed, needed) = (F32(@strengths[cell]) / 100, F32(grain.threshold) / 100)
  if speed <= needed { return 0 }
  clear_of_rock = 1 - @rock_cover(bed, cell) * 0.95

  // Slow water glides over a hole without reaching its floor, so the hole traps the passing sand.
  trapped = smoothstep(0, 0.5, @dug(bed, cell)) * smoothstep(2.1, 1.3, speed) * 0.6
  exposed = match grain {
    :sand => clear_of_rock * (1 - trapped) * (1 - @armor(bed, cell) * 0.75)
    :gravel => clear_of_rock * @armor(bed, cell)
    :rock => @rock_cover(bed, cell)
  }

  (speed * speed - needed * needed) * mobility(grain) * exposed / F32(grain.millimeters)
}

// The share of a cell's load that leaves by one face. It goes with the water, and also rolls toward
// whichever cell has been dug more. Going by that, and not by height, lets a bend keep its bar, as
// the corkscrew current of a real one does.
fn share_toward(
  heading: Heading,
  from: Cell,
  speed: F32,
  roll: F32,
  water: Water,
  dug: [F32],
) -> F32 {
  carried = max(water.outflow(from, heading), 0) / speed
  next = grid.neighbor(from, heading) else return carried
  if water.depth[next] < 0.2 { return 0 }
  max(carried + (dug[next] - dug[from]) * roll, 0)
}

// Rounds up or down by chance, so that a trickle of less than a grain still adds up. Each
// possible move of each sweep has a seed of its own, or one's bad luck would be the next one's too.
fn Erosion.round(self, amount: F32, from: Cell, heading: Heading, grain: Grain) -> Count {
  if amount == 0 { return 0 }
  face = (Int(@sweeps) * grid.cell_count + from) * Heading.all.size + Int(heading)
  chance = shading.random(face * Grain.all.size + Int(grain))
  (amount + chance).to_int_clamped(0, layer.most_in_a_cell)
}
