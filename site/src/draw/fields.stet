// The river's cells as textures, which shaders can read smoothly at any place.
import gpu
import graphics as g
import shading { Rgba, Vec2, rgba, saturate, vec2 }
import ../model/grid { Cell }

pub const valley_size = vec2(F32(grid.columns), F32(grid.rows))

pub type Fields { ground: g.Texture, flow: g.Texture }

// `height` is in meters, and so is `scour`, which is what the lasting layer's view shows here.
// `looseness` is 1 on sand and 0 on clay, and `armor` is the share that's paved with stones.
pub data Ground { height: F32, looseness: F32, armor: F32, scour: F32 }

// `velocity` and `strength` are in meters a second, and `surface` is a height.
pub data Flow { velocity: Vec2, surface: F32, strength: F32 }

pub fn Fields.new() -> Fields {
  Fields {
    ground: g.create_writable_texture(grid.columns, grid.rows),
    flow: g.create_writable_texture(grid.columns, grid.rows),
  }
}

pub fn Fields.update(self, ground: [F32], flow: [F32]) {
  upload(@ground, ground)
  upload(@flow, flow)
}

fn upload(texture: g.Texture, numbers: [F32]) {
  sent = gpu.Buffer.of(numbers)
  texture.fill((column, row) => {
    (all, k) = (sent.items(), (row * grid.columns + column) * 4)
    rgba(try all.get(k), try all.get(k + 1), try all.get(k + 2), try all.get(k + 3))
  })
}

pub fn Fields.ground_at(self, at: Vec2) -> Ground { ground_of(@ground.sample(at / valley_size)) }

fn ground_of(texel: Rgba) -> Ground {
  Ground { height: texel.r, looseness: texel.g, armor: texel.b, scour: texel.a }
}

pub fn Fields.flow_at(self, at: Vec2) -> Flow {
  texel = @flow.sample(at / valley_size)
  Flow { velocity: texel.rg(), surface: texel.b, strength: texel.a }
}

// The ground with the cells' corners rounded off, and how much it rises in a cell each way.
pub fn Fields.relief_at(self, at: Vec2) -> (Ground, Vec2) {
  (mean, east, south) = @blur(at, 0.5)
  (ground_of(mean), vec2(east.r, south.r))
}

// The deepest digging, and its slope. It's blurred less, since the deepest point is what matters.
pub fn Fields.scour_at(self, at: Vec2) -> (F32, Vec2) {
  (mean, east, south) = @blur(at, 0.3)
  (mean.a, vec2(east.a, south.a))
}

// The mean of four texels of ground around a place, and how they change in a cell east and south.
fn Fields.blur(self, at: Vec2, reach: F32) -> (Rgba, Rgba, Rgba) {
  a = @ground.sample((at + vec2(-reach, -reach)) / valley_size)
  b = @ground.sample((at + vec2(reach, -reach)) / valley_size)
  c = @ground.sample((at + vec2(-reach, reach)) / valley_size)
  d = @ground.sample((at + vec2(reach, reach)) / valley_size)
  ((a + b + c + d) / 4, (b + d - a - c) / (reach * 4), (c + d - a - b) / (reach * 4))
}
