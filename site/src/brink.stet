// The last moment of low water before a flood, which is kept so that the flood can be tried again.
import ./county { Masons }
import ./haulage { Load }
import ./logbook { Logbook }
import ./model/river { River, step_seconds }
import ./model/weather { Weather }

// A flood that's `due` begins partway through a step, and one that's `brought` begins between two.
// They rise a fraction of a step apart, so a flood is only the same if it begins the same way.
pub type Onset = due | brought

pub fn Onset.suits(self, now: Weather) -> Bool {
  now.clock < 0 and (self == :brought or now.breaks_within(step_seconds))
}

// There can be `loads` on their way if this flood was brought just after the one before.
pub data Brink { river: River, masons: Masons, book: Logbook, onset: Onset, loads: List<Load> = [] }
  where book.floods_seen == river.weather.floods_past
    and onset.suits(river.weather)
    and haulage.boulders_in(loads) <= river.bed.yard
