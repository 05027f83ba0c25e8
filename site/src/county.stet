// The county's masons, who set piers while the player only watches. They space them as evenly as
// the player's piers allow, and never spend any rock.
import ./model/river { River, step_seconds }
import ./orders { Order }

const seconds_a_pier: F32 = 1

// They leave the player time to look around, or to read the river after a flood.
const first_wait: F32 = 12

pub data Masons { are_hired: Bool = true, wait: F32 = first_wait }

// Whether their wait ends with the next step at low water.
pub spec fn Masons.is_due(self) -> Bool { @are_hired and @wait - step_seconds <= 0 }

// Call this at each of the river's steps. Returns the pier that they'd set now, if any.
pub fn Masons.step(edit self, river: River) -> Order? {
  claim result is none or (result is some(:set_pier(_, _)) and @are_hired)
  claim @are_hired == old @are_hired

  // They're never at a loss. Whenever a pier is due and a bridge is closed, they find a place for
  // one on a closed bridge. A bridge has room for only so many, so each opens in the end.
  claim if result is some(:set_pier(site, row)) {
    not river.bridge(site).is_open() and river.bridge(site).has_room_at(row)
  }

  claim if (old self).is_due() and not river.weather.is_flooding() {
    (result is none) == river.bridges.all(standing => standing.is_open())
  }

  @wait = if river.weather.is_flooding() { first_wait } else { @wait - step_seconds }
  if not @are_hired or @wait > 0 { return none }
  @wait = seconds_a_pier
  for standing in river.bridges {
    if standing.next_pier_row() is some(row) { return :set_pier(standing.site, row) }
  }

  none
}
