// The last moment of low water before a flood, which is kept so that the flood can be tried again.
import ./model/river { step_seconds }
import ./model/weather { Weather }
import ./state { State }

// A flood that's `due` begins partway through a step, and one that's `brought` begins between two.
// They rise a fraction of a step apart, so a flood is only the same if it begins the same way.
pub type Onset = due | brought

pub fn Onset.suits(self, now: Weather) -> Bool {
  now.clock < 0 and (self == :brought or now.breaks_within(step_seconds))
}

// The state can have loads on their way, if this flood was brought just after the one before.
pub data Brink { state: State, onset: Onset }
  where state.is_consistent() and onset.suits(state.river.weather)
