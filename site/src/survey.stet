// How things stand at one moment, as plain values for the page to show.
import shading { Vec2, direction, random }
import ./commotion { Commotion }
import ./haulage { Load }
import ./inspection { Inspection }
import ./model/bed { Bed, Grain }
import ./model/bridge { Bridge, PierRow }
import ./model/crossing { Crossing }
import ./model/grid
import ./model/river { River }
import ./model/valley
import ./model/weather { Weather }
import ./traffic { Cart }

// `variety` is a random number from 0 to 1. `bareness` falls from 1 to 0 as sand buries it.
pub data Boulder { at: Vec2, variety: F32, bareness: F32 }

// How a pier is faring. `footing` is the height of its base, and `spare` is how much more the bed
// can drop before the pier falls. Both are in meters.
pub data Gauge { site: Crossing, row: PierRow, footing: F32, spare: F32 }

pub fn Gauge.is_close(self) -> Bool { @spare < 0.6 }

// `in_river` is added up from the cells, and not worked out from the other three.
pub data Account { grain: Grain, at_first: Int, came_in: Int, went_out: Int, in_river: Int }

pub spec fn Account.is_true_of(self, grain: Grain, ground: Bed) -> Bool {
  grains = ground.layer(grain)
  @grain == grain
    and (@at_first, @came_in, @went_out) == (grains.at_first, grains.came_in, grains.went_out)
    and @in_river == grains.counts.sum()
}

// `yard` is the boulders that can still be ordered, so it leaves out those of the `loads` that are
// on their way. The defaults stand in until the world has been made.
pub data Survey {
  weather: Weather = Weather {},
  bridges: List<Bridge> = Crossing.all.map(site => Bridge(site)),
  gauges: List<Gauge> = [],
  boulders: List<Boulder> = [],
  yard: Int = 0,
  loads: List<Load> = [],
  accounts: List<Account> = [],
  commotion: Commotion = Commotion {},
  carts: List<Cart> = [],
  has_masons: Bool = true,
  inspection: Inspection? = none,
  can_try_again: Bool = false,
  is_waiting: Bool = false,
}

pub fn of(river: River) -> Survey {
  Survey {
    weather: river.weather,
    bridges: river.bridges,
    gauges: gauges_in(river),
    boulders: boulders_in(river),
    accounts: Grain.all.map(grain => account_of(river.bed, grain)),
  }
}

pub fn Survey.gauges_at(self, site: Crossing) -> List<Gauge> {
  @gauges.filter(gauge => gauge.site == site)
}

pub fn gauges_in(river: River) -> List<Gauge> {
  river.bridges.flat_map(standing => standing.piers.map(pier => Gauge {
    site: standing.site,
    row: pier.row,
    footing: F32(pier.footing) / 1000,
    spare: F32(bridge.lowest_bed(river.bed, standing.site, pier.row) - pier.footing) / 1000,
  }))
}

fn account_of(ground: Bed, grain: Grain) -> Account {
  claim result.in_river == result.at_first + result.came_in - result.went_out
  claim result.is_true_of(grain, ground)

  grains = ground.layer(grain)
  Account {
    grain,
    at_first: grains.at_first,
    came_in: grains.came_in,
    went_out: grains.went_out,
    in_river: grains.counts.sum(),
  }
}

fn boulders_in(river: River) -> List<Boulder> {
  var boulders = List<Boulder>()
  for cell in 0..grid.cell_count {
    for k in 0..river.bed.count(:rock, cell) {
      boulders.push(Boulder {
        at: valley.middle_of(cell) + direction(random(cell) * 7 + F32(k) * 2.7) * 0.3,
        variety: random(cell * 8 + k),
        bareness: river.erosion.bareness(river.bed, cell),
      })
    }
  }

  boulders
}
