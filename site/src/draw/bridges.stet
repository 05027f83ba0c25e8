// Piers and decks, seen from above, and the shadows that they cast.
import gpu
import graphics as g
import shading {
  Quad, Rgb, Rgba, Vec2, floor, fract, mix, noise, saturate, sin, smoothstep, srgb, vec2,
}
import ./paint { Shot, shadow_per_meter, square_random }
import ../model/bridge { Bridge }
import ../model/crossing { Crossing, Deck }

pub const deck_half_width: F32 = 1.1

// This is the height of the roadway, in meters.
pub const deck_top: F32 = 7.5

// The gap between two supports, from the place `north` to `length` cells south of it.
pub data Bay { north: Vec2, length: F32, deck: Deck, has_deck: Bool }

pub fn place_of(site: Crossing, row: Int) -> Vec2 { vec2(F32(site.column), F32(row)) }

pub fn bays_of(standing: Bridge) -> List<Bay> {
  standing.spans().map(span => Bay {
    north: place_of(standing.site, span.north),
    length: F32(span.south - span.north),
    deck: standing.site.deck,
    has_deck: span.has_deck,
  })
}

pub fn places_of_piers(standing: Bridge) -> List<Vec2> {
  standing.piers.map(pier => place_of(standing.site, pier.row))
}

pub fn draw(edit pass: g.RenderPass, bridges: [Bridge], shot: Shot) {
  abutments =
    Crossing.all.flat_map(site => [place_of(site, site.north - 1), place_of(site, site.south + 1)])
  pass.draw_quads(
    gpu.Buffer.of(abutments),
    :alpha,
    at => Quad.square(at, 3),
    (pixel, at) => abutment_color(pixel.position_2d() - at, shot),
  )
  pass.draw_quads(
    gpu.Buffer.of(bridges.flat_map(places_of_piers)),
    :alpha,
    at => Quad.square(at, 3),
    (pixel, at) => pier_color(pixel.position_2d() - at, shot),
  )
  pass.draw_quads(
    gpu.Buffer.of(bridges.flat_map(bays_of)),
    :alpha,
    bay => Quad.rectangle(bay.north + vec2(0, bay.length / 2), vec2(3.2, bay.length), 0),
    (pixel, bay) => bay.color_at(pixel.position_2d() - bay.north, shot),
  )
}

fn abutment_color(offset: Vec2, shot: Shot) -> Rgba {
  outline = paint.box(offset, vec2(2.1, 1)) - 0.15
  wall = srgb(0xd9d2c3) * (0.75 + square_random(offset * 1.6) * 0.25)
  paving = cobbles(offset).mix(wall, shot.cover(deck_half_width - offset.x.abs()))
  srgb(0x4a453f).mix(paving, shot.cover(outline + 0.12)).with_alpha(shot.cover(outline))
}

// The distance to a pier's outline, which is pointed at both ends to cut the water.
pub fn pier_outline(offset: Vec2) -> F32 {
  max(offset.y.abs() - 1.05, (offset.x.abs() * 0.8 + offset.y.abs() - 2.35) * 0.78)
}

// Its top is a low roof of four faces.
pub fn pier_color(offset: Vec2, shot: Shot) -> Rgba {
  outline = pier_outline(offset)
  face = vec2(shading.sign(offset.x) * 0.2, shading.sign(offset.y) * 0.3)
  block = square_random(offset * vec2(1.4, 1.9) + vec2(50, 50))
  stone = srgb(0xd9d2c3) * (paint.sunlight(-face) * (0.85 + block * 0.2))
  srgb(0x4a453f).mix(stone, shot.cover(outline + 0.14)).with_alpha(shot.cover(outline))
}

pub fn Bay.color_at(self, offset: Vec2, shot: Shot) -> Rgba {
  from_edge = offset.x.abs() - deck_half_width
  if not @has_deck {
    // A gap that's too long for a deck has the surveyor's lines across it.
    dash = (fract(offset.y * 0.8 - shot.time * 0.5) - 0.5).abs() / 0.8 - 0.36
    return srgb(0xfff6dc).with_alpha(shot.cover(max(from_edge.abs() - 0.09, dash)) * 0.9)
  }

  (road, rail) = match @deck {
    :timber => (planks(offset), srgb(0x5a3820))
    :stone => (cobbles(offset), srgb(0xe6dcc6) * (0.8 + square_random(offset * 1.2) * 0.25))
    :iron => (girders(offset, shot), srgb(0xb8402c))
  }

  (road * mix(0.6, 1, smoothstep(-0.2, -0.5, from_edge))).mix(rail, shot.cover(-from_edge - 0.16))
    .with_alpha(shot.cover(from_edge - 0.12))
}

fn planks(offset: Vec2) -> Rgb {
  along = offset.y * 2.2
  gap = smoothstep(0.3, 0.5, (fract(along) - 0.5).abs())
  srgb(0xb9854f) * ((0.8 + square_random(vec2(0, along)) * 0.35) * (1 - gap * 0.45))
}

fn cobbles(offset: Vec2) -> Rgb { srgb(0xa39a8c) * (0.85 + square_random(offset * 3.2) * 0.25) }

// The top of a truss is braced with crosses.
fn girders(offset: Vec2, shot: Shot) -> Rgb {
  along = (fract(offset.y / 2.2) - 0.5).abs() * 2.2
  brace = min((along - offset.x.abs()).abs() * 0.7, 1.1 - along) - 0.08
  srgb(0x7d7a76).mix(srgb(0xd0553a), shot.cover(brace))
}

// The height in meters of the deck's underside, this many cells from the bay's north end.
pub fn Bay.underside(self, along: F32) -> F32 {
  from_middle = (along - @length / 2) / (@length / 2 - 0.9)
  if @deck == :stone { 3.4 + saturate(1 - from_middle * from_middle).sqrt() * 3.2 } else { 6.7 }
}

// Draws how much shade each place is in, from 0 to 1.
pub fn draw_shadows(edit pass: g.RenderPass, bridges: [Bridge], shot: Shot) {
  pass.draw_quads(
    gpu.Buffer.of(bridges.flat_map(places_of_piers)),
    :max,
    at => Quad.square(at + vec2(2, 1), 6),
    (pixel, at) => {
      offset = pixel.position_2d() - at
      cast = shadow_per_meter * (deck_top - 0.8 - shot.weather.stage(at.x))
      along = saturate((offset.y * 3 + offset.x * 0.3) / (cast.y * 3 + cast.x * 0.3))
      paint.shade(smoothstep(0.2, -0.2, pier_outline(offset - cast * along)))
    },
  )
  pass.draw_quads(
    gpu.Buffer.of(bridges.flat_map(bays_of).filter(bay => bay.has_deck)),
    :max,
    bay => Quad.rectangle(bay.north + vec2(2.5, bay.length / 2 + 1), vec2(8, bay.length + 3), 0),
    (pixel, bay) => paint.shade(bay.shadow(pixel.position_2d() - bay.north, shot)),
  )
}

// A ray of sun is stopped unless it passes over the near side of the deck, or under the far side.
fn Bay.shadow(self, offset: Vec2, shot: Shot) -> F32 {
  water = shot.weather.stage(@north.x)
  (near, far) = (offset.x - deck_half_width, offset.x + deck_half_width)
  along = offset.y - max(offset.x, 0) * shadow_per_meter.y / shadow_per_meter.x
  smoothstep(0.2, -0.2, water + near / shadow_per_meter.x - deck_top)
    * smoothstep(-0.2, 0.2, water + far / shadow_per_meter.x - @underside(along))
    * smoothstep(0.3, 0, (along - @length / 2).abs() - @length / 2)
}
