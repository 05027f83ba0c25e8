// The whole river: its weather, water, bed and bridges, moved on together.
import bytes { Bytes }
import shading { Vec2 }
import ./bed { Bed, Level }
import ./bridge { Bridge, Pier, PierRow }
import ./crossing { Crossing }
import ./erosion { Erosion }
import ./grid { Cell }
import ./layer { Layer }
import ./riprap { LoadSize }
import ./rules
import ./valley
import ./water { Water }
import ./weather { Weather }

pub const step_seconds: F32 = 1.0 / 60.0

// The bed changes far more slowly than the water does.
const steps_per_sweep = 4

// Bare rock holds the water back this many times as much as sand does.
const rock_roughness: F32 = 4

const first_boulders = 6 * riprap.boulders_in_a_load
pub const boulders_after_a_flood = 2 * riprap.boulders_in_a_load

pub data Collapse { site: Crossing, pier: Pier }

pub type River {
  pub readonly weather: Weather = Weather {},
  pub readonly bed: Bed,
  pub readonly water: Water,
  pub readonly erosion: Erosion,
  pub readonly bridges: List<Bridge>,
  steps: Int = 0,
} where bridges.size == 7
  // There's a bridge for each crossing, in the same order.
  claim every k, standing in @bridges { Int(standing.site) == k }
  claim every standing in @bridges { standing.is_well_spaced() }

pub River is Bytes

pub fn River.new() -> River {
  var first_bed = valley.first_bed()
  first_bed.quarry(first_boulders)
  erosion = Erosion(first_bed)
  var water = Water(erosion.first_levels.map(level => level / 1000), weather.low_stage)

  // The water finds its way around the bends before it's allowed to move any sand.
  for _ in 0..90 { water.step(List.filled(grid.columns, weather.low_stage)) }

  River { bed: first_bed, water, erosion, bridges: Crossing.all.map(site => Bridge(site)) }
}

pub fn River.bridge(self, site: Crossing) -> read Bridge { @bridges[Int(site)] }

// Whether no pier is undermined.
pub fn River.is_sound(self) -> Bool { @bridges.all(standing => standing.is_sound(@bed)) }

// The river moves grains only in the steps after which this is true.
pub fn River.has_just_swept(self) -> Bool { @steps % steps_per_sweep == 0 }

// The most that has ever been dug out of a cell, in meters.
pub fn River.scour(self, cell: Cell) -> F32 { @depth_of(@bed.deepest[cell], cell) }

// How many meters a level is below a cell's first bed.
pub fn River.depth_of(self, level: Level, cell: Cell) -> F32 {
  (@erosion.first_levels[cell] - F32(level)) / 1000
}

// ## What the player can do
// Rock can be tipped in at any time, but all other work has to wait for low water.

pub fn River.bring_flood(edit self) { @weather.bring_flood() }

// A river at low water, as it is once its flood has been brought.
pub spec fn as_brought(calm: River) -> River {
  River { ..calm, weather: Weather { ..calm.weather, clock: 0 } }
}

pub fn River.set_pier(edit self, site: Crossing, row: PierRow) -> ignorable Bool {
  not @weather.is_flooding() and @bridges[Int(site)].set_pier(row, @bed)
}

pub fn River.remove_pier(edit self, site: Crossing, row: PierRow) {
  if not @weather.is_flooding() { @bridges[Int(site)].remove_pier(row) }
}

// Returns how many boulders were dropped.
pub fn River.drop_rock(
  edit self,
  at: Vec2,
  boulders: LoadSize = riprap.boulders_in_a_load,
) -> ignorable Int {
  claim rules.leaves_new_rock_bare(old @bed, @bed, @erosion)
  claim rules.buries_nothing(old @bed, old @erosion, @bed, @erosion)

  rock_before = copy @bed.layer(:rock).counts
  dropped = riprap.drop_load(edit @bed, at, @bridges, boulders: boulders)
  if dropped == 0 { return 0 }
  @erosion.settle_rock(@bed, rock_before)
  dropped
}

// Returns how many boulders were lifted.
pub fn River.lift_rock(edit self, at: Vec2) -> ignorable Int {
  if @weather.is_flooding() { 0 } else { riprap.lift(edit @bed, at) }
}

// ## What the river does

// Moves the river on by `step_seconds`, and returns the piers that fell.
pub fn River.step(edit self) -> List<Collapse> {
  claim works_the_bed_by_the_rules(old self, self)
  claim @bed.yard - old @bed.yard
    == boulders_after_a_flood * (@weather.floods_past - old @weather.floods_past)

  // Floods pass one at a time, and leave the river calm.
  claim @weather.floods_past == old @weather.floods_past
    or (@weather.floods_past == old @weather.floods_past + 1 and not @weather.is_flooding())

  claim if old @weather.clock <= 0 {
    @weather.is_flooding() == (old @weather.clock == 0 or old @weather.breaks_within(step_seconds))
  }

  claim @has_just_swept() or every cell: Cell { @bed.level(cell) == old @bed.level(cell) }

  // Whatever is booked as coming in is put in the first column.
  claim before Layer.exchange(_, cell, _) { grid.column_of(cell) == 0 }

  claim rules.keeps_just_the_sound(old @bridges, @bridges, @bed)
  claim rules.adds_no_pier(old @bridges, @bridges)
  claim rules.saves_no_undermined_pier(old @bed, @bed, old @bridges)
  claim result == falls(old @bridges, @bed)

  if @weather.step(step_seconds) { @bed.quarry(boulders_after_a_flood) }
  @water.step(List.filled_by(grid.columns, column => @weather.stage(F32(column))))

  // Lifting rock can undermine a pier too, and it has to fall before the river fills the hole.
  if @is_sound() {
    @steps += 1
    if not @has_just_swept() { return [] }

    // A pier may have been set since the water was last shown the ground.
    @wall_off_piers()
    @erosion.sweep(edit @bed, @water, @bridges, @weather.haste())
  }

  collapses = @topple_undermined()
  @show_water_the_ground()
  collapses
}

pub spec fn works_the_bed_by_the_rules(before: River, after: River) -> Bool {
  (was, now, strengths) = (before.bed, after.bed, after.erosion.strengths)
  rules.leaves_only_in_strong_flow(was, now, strengths)
    and rules.arrives_only_in_strong_flow(was, now, strengths)
    and rules.crosses_only_at_the_edges(was, now, strengths)
    and rules.spares_slack_cells(was, now, after.water, before.bridges)
    and rules.records_the_digging(was, now)
    and rules.leaves_new_rock_bare(was, now, after.erosion)
    and rules.hides_no_undermining(was, now, before.bridges)
}

// Each undermined pier once, from upstream to downstream and from north to south.
pub spec fn falls(bridges: [Bridge], bed: Bed) -> [Collapse] {
  bridges.flat_map(standing => {
    bridge.undermined(standing, bed).map(pier => Collapse { site: standing.site, pier })
  })
}

fn River.topple_undermined(edit self) -> List<Collapse> {
  claim rules.keeps_just_the_sound(old @bridges, @bridges, @bed)
  claim rules.adds_no_pier(old @bridges, @bridges)
  claim result == falls(old @bridges, @bed)

  var collapses = List<Collapse>()
  for edit bridge in @bridges {
    for pier in bridge.topple_undermined(@bed) {
      collapses.push(Collapse { site: bridge.site, pier })
    }
  }

  collapses
}

fn River.show_water_the_ground(edit self) {
  claim every cell: Cell {
    identical(@water.velocity(cell), (old @water).velocity(cell))
      and (rules.is_under_a_pier(cell, @bridges)
        or identical(@water.depth[cell], (old @water.depth)[cell]))
  }

  for cell in 0..grid.cell_count {
    @water.ground[cell] = F32(@bed.level(cell)) / 1000
    @water.roughness[cell] = 1 + @erosion.rock_cover(@bed, cell) * (rock_roughness - 1)
  }

  @wall_off_piers()
}

fn River.wall_off_piers(edit self) {
  claim every cell: Cell {
    identical(@water.velocity(cell), (old @water).velocity(cell))
      and if rules.is_under_a_pier(cell, @bridges) {
        @water.depth[cell] == 0
      } else {
        identical(@water.depth[cell], (old @water.depth)[cell])
      }
  }

  for cell in cells_under_piers(@bridges) { @water.wall_off(cell) }
}

fn cells_under_piers(bridges: [Bridge]) -> List<Cell> {
  claim every cell: Cell { result.has(cell) == rules.is_under_a_pier(cell, bridges) }

  bridges.flat_map(standing => {
    standing.piers.flat_map(pier => bridge.cells_under(standing.site, pier.row))
  })
}
