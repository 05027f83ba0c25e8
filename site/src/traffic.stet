// Carts, which cross a bridge that's open, and wait at its ends in a flood or when it's down.
import shading { Vec2, mix, random, vec2 }
import ./model/bridge { Bridge }
import ./model/crossing { Crossing }
import ./model/grid

const carts_each_way = 2
const cells_a_second: F32 = 4.5
const following_distance: F32 = 4.2

// A road runs this far beyond each side of the grid, which is well out of sight.
const overrun: F32 = 14
const road_length = F32(grid.rows) + overrun * 2

// `way` is 1 for south and -1 for north. `progress` is how many cells it has come along its road.
pub data Cart { site: Crossing, way: F32, progress: F32, variety: F32 }

pub fn first_carts() -> List<Cart> {
  var carts = List<Cart>()
  for site in Crossing.all {
    for k in 0..carts_each_way * 2 {
      variety = random(carts.size)
      way: F32 = if k % 2 == 0 { 1 } else { -1 }
      carts.push(Cart { site, way, progress: 14 - F32(k / 2) * 24 - variety * 12, variety })
    }
  }

  carts
}

pub fn Cart.place(self) -> Vec2 {
  y = if @way > 0 { @progress - overrun } else { F32(grid.rows) + overrun - @progress }
  vec2(F32(@site.column) + @way * 0.48, y)
}

// How far it has to go to reach the near end of its bridge.
fn Cart.to_bridge(self) -> F32 {
  (F32(if @way > 0 { @site.north } else { @site.south }) - @place().y) * @way
}

fn Cart.is_over_a_gap(self, standing: Bridge) -> Bool {
  standing.spans().any(span => not span.has_deck and F32(span.north) < @place().y < F32(span.south))
}

pub fn step(edit carts: List<Cart>, seconds: F32, bridges: [Bridge], is_flooding: Bool) {
  before = copy carts
  for edit cart in carts {
    standing = bridges[Int(cart.site)]
    must_stop = (is_flooding or not standing.is_open()) and 2 < cart.to_bridge() < 3.6
    is_held_up = before.any(other => {
      other.site == cart.site
        and other.way == cart.way
        and 0 < other.progress - cart.progress < following_distance
    })

    if not must_stop and not is_held_up {
      cart.progress += seconds * cells_a_second * mix(0.85, 1.15, cart.variety)
    }

    // A cart that has no deck under it is taken off the road, like one that has reached the end.
    if cart.progress > road_length or cart.is_over_a_gap(standing) {
      cart.progress = cart.variety * -20
    }
  }
}
