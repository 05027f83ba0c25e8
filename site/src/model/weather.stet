// When floods come, and how high. Times are in the player's seconds, and stages are in meters.
import shading { mix, smoothstep }
import ./grid

pub const low_stage: F32 = 1

// The floods mostly grow, with a respite at the third and the fifth, and the seventh is the great
// one. After that they come in any size from 3.5 to 5 meters.
const first_crests: [F32; 7] = [3.2, 3.6, 3.4, 4, 3.8, 4.3, 4.8]

const first_calm_seconds: F32 = 30
const calm_seconds: F32 = 45
const calm_haste: F32 = 4
const rise_seconds: F32 = 8
const crest_seconds: F32 = 10
const ebb_seconds: F32 = 20
const travel_seconds: F32 = 10
pub const flood_seconds = rise_seconds + crest_seconds + ebb_seconds + travel_seconds

pub type Phase = calm | rising | cresting | ebbing

// `clock` is the time since this flood reached the upstream edge, so it's negative before then.
pub data Weather { floods_past: Int = 0, clock: F32 = -first_calm_seconds }

// Returns true at the step when a flood has passed.
pub fn Weather.step(edit self, seconds: F32) -> Bool {
  // No step is long enough for a flood to begin and pass in it.
  claim if 0 < seconds < 1 and old @clock <= 0 {
    not result and @is_flooding() == (old @clock == 0 or (old self).breaks_within(seconds))
  }

  @clock += seconds
  if @clock < flood_seconds { return false }
  self = Weather { floods_past: @floods_past + 1, clock: -calm_seconds }
  true
}

pub fn Weather.bring_flood(edit self) {
  claim if old @clock < 0 { @clock == 0 }

  @clock = max(@clock, 0)
}

pub fn Weather.is_flooding(self) -> Bool { @clock >= 0 }

// Whether a flood would begin by itself in a step of this length.
pub fn Weather.breaks_within(self, seconds: F32) -> Bool { @clock < 0 <= @clock + seconds }

// The height of this flood, or of the next one if the river is calm.
pub fn Weather.crest(self) -> F32 {
  // The water's stability is tested up to this height.
  claim 3 < result <= 5

  first_crests.get(@floods_past) else mix(3.5, 5, shading.random(@floods_past))
}

// The time since the flood reached a place, which is `x` cells down the river.
fn Weather.clock_at(self, x: F32) -> F32 { @clock - x / F32(grid.columns) * travel_seconds }

// How far the flood has risen there, from 0 to 1.
pub fn Weather.swell(self, x: F32) -> F32 {
  ebb_begins = rise_seconds + crest_seconds
  smoothstep(0, rise_seconds, @clock_at(x))
    * smoothstep(ebb_begins + ebb_seconds, ebb_begins, @clock_at(x))
}

pub fn Weather.stage(self, x: F32) -> F32 { mix(low_stage, @crest(), @swell(x)) }

pub fn Weather.phase(self, x: F32) -> Phase {
  if not @is_flooding() { return :calm }
  if @clock_at(x) < rise_seconds { return :rising }
  if @clock_at(x) < rise_seconds + crest_seconds { :cresting } else { :ebbing }
}

// A flood lasts for hours and the calm after it for months, so as the water falls the bed's time
// passes faster. This is how many times as fast.
pub fn Weather.haste(self) -> F32 {
  if @is_flooding() { mix(1, calm_haste, smoothstep(28, 44, @clock)) } else { calm_haste }
}

// The rain begins a little before the river rises, and clears as it crests. This is from 0 to 1.
pub fn Weather.rain(self) -> F32 { smoothstep(-5, 3, @clock) * smoothstep(27, 15, @clock) }
