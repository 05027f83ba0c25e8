// Foam and sand that ride the current, and so show where it runs. They're moved on the GPU, and
// are only for show: the grains that are counted are in model/bed.stet.
import gpu
import graphics as g
import shading { Quad, Rgba, Vec2, mix, random, saturate, smoothstep, srgb, vec2 }
import ./drift { cells_a_second }
import ./fields { Fields }
import ./paint { Shot }
import ../model/bed { Grain }

const lifetime: F32 = 1.6
const sand_needs = F32(Grain.sand.threshold) / 100

// `age` runs from 0 to 1, and `showing` is how opaque the fleck is.
data Fleck { at: Vec2, velocity: Vec2, age: F32, showing: F32, is_sand: Bool }

pub type Flecks { all: gpu.Buffer<Fleck>, steps: u16 = 0 }

pub fn Flecks.new() -> Flecks {
  Flecks {
    all: gpu.Buffer.filled_by(6000, k => Fleck {
      at: vec2(random(k * 3) * 140, random(k * 3 + 1) * 56),
      velocity: Vec2.zero(),
      age: random(k * 3 + 2),
      showing: 0,
      is_sand: k % 3 != 0,
    }),
  }
}

// A fleck that grows old starts again, anywhere in the view.
pub fn Flecks.step(edit self, seconds: F32, fields: Fields, shot: Shot) {
  @steps = @steps +% 1
  salt = Int(@steps) * 16_384
  @all.each((k, edit fleck) => {
    fleck.age += seconds / lifetime
    if fleck.age >= 1 {
      spot = vec2(random(salt +% k *% 2), random(salt +% k *% 2 +% 1))
      (fleck.at, fleck.age) = (shot.view.top_left + spot * shot.view.size, fleck.age - 1)
    }

    flow = fields.flow_at(fleck.at)
    lift = saturate((flow.strength - sand_needs) * 0.3)
    wet = smoothstep(0.05, 0.4, flow.surface - fields.ground_at(fleck.at).height)
    fleck.velocity = flow.velocity * (cells_a_second * (if fleck.is_sand { lift * 0.6 } else { 1 }))
    fleck.at += fleck.velocity * seconds
    boldness = if fleck.is_sand {
      lift
    } else {
      smoothstep(0, 3.6, flow.velocity.length()) * 0.6 + 0.1
    }

    fleck.showing = wet * boldness * fleck.age * (1 - fleck.age) * 4
  })
}

pub fn Flecks.draw(self, edit pass: g.RenderPass, shot: Shot) {
  radius = max(shot.pixel * 0.9, 0.07)
  pass.draw_quads(
    @all,
    :alpha,
    fleck => {
      tail = fleck.velocity * (if fleck.is_sand { 0.02 } else { 0.13 }) + vec2(0.01, 0)
      Quad.stroke(fleck.at - tail, fleck.at, radius)
    },
    (pixel, fleck) => {
      core = smoothstep(0.5, 0.1, (pixel.uv.y - 0.5).abs()) * smoothstep(-0.1, 0.8, pixel.uv.x)
      (if fleck.is_sand { srgb(0xffdf8e) } else { srgb(0xfffaf0) }).with_alpha(core * fleck.showing)
    },
  )
}
