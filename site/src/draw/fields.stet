// The river's cells as textures, which shaders can read smoothly at any place.
import gpu
import graphics as g
import shading { Rgba, Vec2, rgba, saturate, vec2 }
import ../model/grid { Cell }

pub const valley_size = vec2(F32(grid.columns), F32(grid.rows))

pub type Fields { ground: g.Texture, flow: g.Texture }

// `height` is in meters, and so is `scour`, which is the most that has ever been dug here.
// `looseness` is 1 on sand and 0 on clay, and `armor` is the share that's paved with stones.
pub data Ground { height: F32, looseness: F32, armor: F32, scour: F32 }

// `velocity` and `strength` are in meters a second, and `surface` is a height.
pub data Flow { velocity: Vec2, surface: F32, strength: F32 }

pub fn Fields.new() -> Fields {
  Fields {
    ground: g.create_writable_texture(grid.columns, grid.rows),
    flow: g.create_writable_texture(grid.columns, grid.rows),
  }
}

pub fn Fields.update(self, ground: [F32], flow: [F32]) {
  upload(@ground, ground)
  upload(@flow, flow)
}

fn upload(texture: g.Texture, numbers: [F32]) {
  sent = gpu.Buffer.of(numbers)
  texture.fill((column, row) => {
    (all, k) = (sent.items(), (row * grid.columns + column) * 4)
    rgba(try all.get(k), try all.get(k + 1), try all.get(k + 2), try all.get(k + 3))
  })
}

pub fn Fields.ground_at(self, at: Vec2) -> Ground {
  texel = @ground.sample(at / valley_size)
  Ground { height: texel.r, looseness: texel.g, armor: texel.b, scour: texel.a }
}

pub fn Fields.flow_at(self, at: Vec2) -> Flow {
  texel = @flow.sample(at / valley_size)
  Flow { velocity: texel.rg(), surface: texel.b, strength: texel.a }
}

// The ground with the cells' corners rounded off, and how much it rises in a cell each way.
pub fn Fields.relief_at(self, at: Vec2) -> (Ground, Vec2) {
  a = @ground.sample((at + vec2(-0.5, -0.5)) / valley_size)
  b = @ground.sample((at + vec2(0.5, -0.5)) / valley_size)
  c = @ground.sample((at + vec2(-0.5, 0.5)) / valley_size)
  d = @ground.sample((at + vec2(0.5, 0.5)) / valley_size)
  mean = (a + b + c + d) / 4
  slope = vec2(b.r + d.r - a.r - c.r, c.r + d.r - a.r - b.r) / 2
  (Ground { height: mean.r, looseness: mean.g, armor: mean.b, scour: mean.a }, slope)
}
