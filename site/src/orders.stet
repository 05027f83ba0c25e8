// What the player can ask for, and what a click with each tool asks for.
import shading { Vec2 }
import ./model/bridge { Bridge, PierRow }
import ./model/crossing { Crossing }

pub type Order =
  | set_pier(Crossing, PierRow)
  | remove_pier(Crossing, PierRow)
  | space_piers(Crossing)
  | drop_rock(Vec2)
  | lift_rock(Vec2)
  | bring_flood
  | hire_masons(Bool)

pub fn Order.moves_piers(self) -> Bool {
  self is :set_pier(_, _) | :remove_pier(_, _) | :space_piers(_)
}

pub fn Order.needs_low_water(self) -> Bool { @moves_piers() or self is :lift_rock(_) }

// Whether this order asks for a pier at such a place, and whether it asks for one there to go.
pub spec fn Order.builds(self, site: Crossing, row: PierRow) -> Bool {
  self == :set_pier(site, row) or self == :space_piers(site)
}

pub spec fn Order.clears(self, site: Crossing, row: PierRow) -> Bool {
  self == :remove_pier(site, row) or self == :space_piers(site)
}

pub table Refusal | reason: Str {
  in_flood        | "That has to wait for low water. In a flood, you can only drop rock."
  no_room         | "There's no room for a pier there."
  no_rock         | "The yard is empty. The quarry sends more after each flood."
  pier_falling    | "A pier has been undermined. Let the river run before you tip more rock."
  too_far         | "That's too far from the river."
  nothing_there   | "There's no rock there to lift."
}

pub table Tool | label: Str | hint: Str {
  pier         | "Pier"     | "Click the river to set a pier, or a pier to take it away."
  rock         | "Rock"     | "Click to tip 12 boulders at a pier's upstream nose. In a flood they take 5 s to come."
  lift         | "Lift"     | "Click on rock to take it back to the yard."
}

pub fn Tool.aim(self, at: Vec2, bridges: [Bridge]) -> Order {
  match self {
    :pier => aim_pier(at, bridges)
    :rock => :drop_rock(at)
    :lift => :lift_rock(at)
  }
}

// A click on a pier removes it. Any other sets one, in the closest row that has room, if one near
// the click does.
fn aim_pier(at: Vec2, bridges: [Bridge]) -> Order {
  site = crossing.nearest(at.x)
  standing = bridges[Int(site)]
  is_on_the_line = (at.x - F32(site.column)).abs() < 3.5
  if standing.piers.first_where(pier => (F32(pier.row) - at.y).abs() < 1.5) is some(pier) {
    if is_on_the_line { return :remove_pier(site, pier.row) }
  }

  gap = bridge.closest_supports
  wanted = at.y.round().to_int_clamped(site.north + gap, site.south - gap)
  rows = [0, -1, 1, -2, 2].map(offset => PierRow(wanted + offset))
  :set_pier(site, rows.first_where(row => standing.has_room_at(row)) else rows[0])
}
