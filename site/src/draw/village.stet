// Trees, houses and carts, and their shadows.
import gpu
import graphics as g
import shading {
  Quad, Rgb, Rgba, Vec2, direction, fract, mix, noise, sign, sin, smoothstep, srgb, vec2,
}
import ./paint { Shot, box, shadow_per_meter }
import ../scenery { House, Scenery, Tree }
import ../traffic { Cart }

pub type Village { trees: gpu.Buffer<Tree>, houses: gpu.Buffer<House> }

pub fn Village.new(plots: Scenery) -> Village {
  Village { trees: gpu.Buffer.of(plots.trees), houses: gpu.Buffer.of(plots.houses) }
}

pub fn Village.draw_shadows(self, edit pass: g.RenderPass) {
  pass.draw_quads(
    @trees,
    :max,
    tree => Quad.square(tree.at + shadow_per_meter * (tree.radius * 1.3), tree.radius * 1.2),
    (pixel, _) => {
      from_middle = (pixel.uv - vec2(0.5, 0.5)).length() + noise(pixel.position_2d() * 2) * 0.12
      paint.shade(smoothstep(0.5, 0.38, from_middle) * 0.9)
    },
  )
  pass.draw_quads(
    @houses,
    :max,
    house => Quad.rectangle(house.at + shadow_per_meter * 1.1, house.size * 1.15, house.angle),
    (pixel, _) => paint.shade(smoothstep(0, -0.07, box(pixel.uv - vec2(0.5, 0.5), vec2(0.5, 0.5)))),
  )
}

pub fn Village.draw(self, edit pass: g.RenderPass, carts: [Cart], shot: Shot) {
  pass.draw_quads(
    gpu.Buffer.of(carts),
    :alpha,
    cart => Quad.rectangle(cart.place(), vec2(1.6, 4), 0),
    (pixel, cart) => horse_and_cart((pixel.position_2d() - cart.place()) * cart.way, cart, shot),
  )
  pass.draw_quads(
    @houses,
    :alpha,
    house => Quad.square(house.at, 2.6),
    (pixel, house) => roof(pixel.position_2d() - house.at, house, shot),
  )
  pass.draw_quads(
    @trees,
    :alpha,
    tree => Quad.square(tree.at, tree.radius * 1.3),
    (pixel, tree) => crown(pixel.position_2d() - tree.at, tree, shot),
  )
}

// A crown is a lumpy dome of leaves, which tosses in a storm.
fn crown(offset: Vec2, tree: Tree, shot: Shot) -> Rgba {
  gust =
    sin(shot.time * 3.5 - tree.at.x * 0.3 + tree.variety * 4) * (0.02 + shot.weather.rain() * 0.12)
  at = offset - vec2(gust, 0)
  spot = at * 1.7 + tree.at
  lumps = noise(spot)
  outline = at.length() - tree.radius * (0.8 + lumps * 0.3) + noise(spot * 3.3) * 0.15
  facing =
    -at.dot(shadow_per_meter) / tree.radius + (noise(spot + shadow_per_meter * 0.5) - lumps) * 1.3
  sunny = srgb(0x6fae44).mix(srgb(0xb9c456), tree.variety.powi(3))
  srgb(0x1b4a33)
    .mix(sunny, smoothstep(-0.6, 0.8, facing + noise(spot * 4) * 0.3 - 0.15))
    .with_alpha(shot.cover(outline))
}

const roofing = [srgb(0xc4583a), srgb(0xd9824e), srgb(0x74808f), srgb(0xb5492f)]

// A roof has two slopes of tiles, and a chimney.
fn roof(offset: Vec2, house: House, shot: Shot) -> Rgba {
  at = offset.rotate(direction(-house.angle))
  outline = box(at, house.size / 2)
  uphill = direction(house.angle).perpendicular() * (-sign(at.y) * 0.7)
  tiles = roofing[(fract(house.variety * 13) * 4).to_int_clamped(0, 3)]
    * (paint.sunlight(uphill) * (0.9 + fract(at.y.abs() * 3) * 0.15))
  (tiles * mix(0.6, 1, shot.cover(outline + 0.1)) * (1 + shot.cover(at.y.abs() - 0.06) * 0.5)).mix(
    srgb(0xe9dfcb),
    shot.cover(box(at - vec2(house.size.x * 0.28, 0.4), vec2(0.2, 0.2))),
  ).with_alpha(shot.cover(outline))
}

const loads = [srgb(0xf5ecd7), srgb(0xf0c64a), srgb(0x3f7fc4), srgb(0xd8493a)]

// `at` has y running the way that the cart is going.
fn horse_and_cart(at: Vec2, cart: Cart, shot: Shot) -> Rgba {
  nod = sin(cart.progress * 5) * 0.05
  horse = min(
    box(at - vec2(0, 0.8), vec2(0.05, 0.35)) - 0.2,
    box(at - vec2(nod, 1.5), vec2(0, 0.2)) - 0.12,
  )
  wheels = box(at.abs() - vec2(0.46, 0.6), vec2(0.06, 0.25)) + smoothstep(-0.1, 0, at.y)
  bed = box(at + vec2(0, 0.7), vec2(0.36, 0.66)) - 0.06
  load = loads[(cart.variety * 4).to_int_clamped(0, 3)] * (1 - at.x * cart.way * 0.7)
  srgb(0x2e1d14)
    .mix(load, shot.cover(bed + 0.07))
    .with_alpha(shot.cover(min(horse, min(wheels, bed))))
}
