// Stains that the current carries and stretches: foam, the sand that it has dug up, and a marbling
// that shows its path. Like the flecks, they're only for show.
import graphics as g
import shading { Rgba, Vec2, exp, mix, noise, rgba, saturate, smoothstep, vec2 }
import ./fields { Fields, valley_size }
import ../model/grid
import ../model/river
import ../model/water

// How many cells the water covers in one of the player's seconds, at a meter a second.
pub const cells_a_second = water.step_seconds / river.step_seconds / F32(grid.cell_meters)

const texels_a_cell = 3

// Each of these is from 0 to 1, apart from `marbling`, which is from -1 to 1.
pub data Stains { foam: F32, plume: F32, marbling: F32 }

// Each step works out one texture from the other, so the two take turns.
pub type Drift { now: g.Texture, spare: g.Texture }

pub fn Drift.new() -> Drift { Drift { now: blank(), spare: blank() } }

fn blank() -> g.Texture {
  g.create_writable_texture(grid.columns * texels_a_cell, grid.rows * texels_a_cell)
}

pub fn Drift.stains_at(self, at: Vec2) -> Stains {
  texel = @now.sample(at / valley_size)
  Stains { foam: texel.r, plume: texel.g, marbling: texel.b }
}

pub fn Drift.step(edit self, seconds: F32, time: F32, fields: Fields) {
  before = @now
  @spare.fill((column, row) => {
    at = vec2(F32(column) + 0.5, F32(row) + 0.5) / F32(texels_a_cell)
    flow = fields.flow_at(at)
    speed = flow.velocity.length()

    // The grid is too coarse for small eddies, so the stains are given a wobble in their place.
    wobble = (noise(at * 0.4 - vec2(time * 2, time * 0.3)) - 0.5) * speed * 0.5
    source = at - (flow.velocity + vec2(0, wobble)) * (cells_a_second * seconds)
    carried = before.sample(source / valley_size)

    // Foam is made where the flow is brought up short, and sand rises where it whirls.
    ahead = fields.flow_at(at + flow.velocity.normalize_or_zero() * 1.1).velocity.length()
    braking = saturate((speed - ahead - 0.22) * 1.6)
    whirl = smoothstep(0.2, 2, flow.strength - speed)
    seed = noise(at * vec2(0.22, 0.7) + vec2(time * -0.6, time * 0.25)) * 2 - 1
    rgba(
      saturate(carried.r * exp(-seconds * 0.55) + (braking * 7 + whirl * 1.6) * seconds),
      saturate(carried.g * exp(-seconds * 0.3) + whirl * 2.5 * seconds),
      mix(seed, carried.b, exp(-seconds * 1.6)),
      1,
    )
  })

  swap(edit @now, edit @spare)
}
