// The state of a game at one moment, which is what going back restores. A world has one, and so do
// its brink and its save.
import ./county { Masons }
import ./haulage { Load }
import ./logbook { Logbook }
import ./model/river { River }

pub data State {
  river: River,
  masons: Masons = Masons {},
  book: Logbook = Logbook(),
  loads: List<Load> = [],
}

// The logbook has seen each flood that has passed, and no boulder is promised twice. A step breaks
// this partway through, so it's stated by the types that hold a State.
pub fn State.is_consistent(self) -> Bool {
  @book.floods_seen == @river.weather.floods_past and haulage.boulders_in(@loads) <= @river.bed.yard
}
