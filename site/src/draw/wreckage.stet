// Splashes, fallen piers, and the pieces of deck that float away from them.
import gpu
import graphics as g
import math { tau }
import shading { Quad, Rgb, Rgba, Vec2, direction, exp, mix, noise, random, smoothstep, srgb, vec2 }
import ./bridges
import ./drift { cells_a_second }
import ./fields { Fields }
import ./paint { Shot }
import ../commotion { Commotion, Splash, Wreck }
import ../model/crossing { Deck }

const pieces_in_a_wreck = 48
const most_wrecks = 8

// A piece shrinks away as its `life` runs out, which is in seconds.
data Piece { at: Vec2, velocity: Vec2, angle: F32, length: F32, life: F32, color: Rgb }

// The pieces are moved on the GPU. Each new wreck takes over those of the oldest.
pub type Wreckage { pieces: gpu.Buffer<Piece>, next: u8 = 0 }

pub fn Wreckage.new() -> Wreckage {
  unused = Piece {
    at: Vec2.zero(),
    velocity: Vec2.zero(),
    angle: 0,
    length: 0,
    life: 0,
    color: shading.black,
  }

  Wreckage { pieces: gpu.Buffer.filled_by(pieces_in_a_wreck * most_wrecks, _ => unused) }
}

table color_of(deck: Deck) -> Rgb {
  :timber => srgb(0x6b4220)
  :stone  => srgb(0xcfc6b4)
  :iron   => srgb(0xb8402c)
}

pub fn Wreckage.step(edit self, seconds: F32, wrecks: [Wreck], fields: Fields) {
  // A wreck that's younger than this step has only just fallen.
  for wreck in wrecks.filter(wreck => wreck.age < seconds - 0.001) { @scatter(wreck) }

  @pieces.each((k, edit piece) => {
    current = fields.flow_at(piece.at).velocity * cells_a_second
    piece.velocity = current.mix(piece.velocity, exp(-seconds * 1.5))
    piece.at += piece.velocity * seconds
    piece.angle += (random(k) - 0.5) * piece.velocity.length() * 0.6 * seconds
    piece.life = max(piece.life - seconds, 0)
  })
}

// Half of the pieces are the deck's own stuff, and the others are planks, which float for longer.
// Stone arches have no planks.
fn Wreckage.scatter(edit self, wreck: Wreck) {
  first = Int(@next % most_wrecks) * pieces_in_a_wreck
  (reach, color, at) =
    (F32(wreck.site.deck.longest_span) * 0.8, color_of(wreck.site.deck), wreck.at)
  has_planks = wreck.site.deck != :stone
  @next = @next +% 1
  @pieces.each((k, edit piece) => {
    if not (first <= k < first + pieces_in_a_wreck) { return }
    (a, b, c) = (random(k *% 3), random(k *% 3 +% 1), random(k *% 3 +% 2))
    is_plank = has_planks and k % 2 == 0
    piece = Piece {
      at: at + vec2(a * 2 - 1, (b * 2 - 1) * reach),
      velocity: direction(c * tau) * 4,
      angle: a * tau,
      length: if is_plank { 1 + c * 1.2 } else { 0.5 + c * 0.7 },
      life: if is_plank { 8 + a * 10 } else { 1.5 + a * 3 },
      color: if is_plank { srgb(0x4f3018) } else { color },
    }
  })
}

pub fn Wreckage.draw(self, edit pass: g.RenderPass, commotion: Commotion, shot: Shot) {
  pass.draw_quads(
    gpu.Buffer.of(commotion.wrecks),
    :alpha,
    wreck => Quad.square(wreck.at, 5),
    (pixel, wreck) => sunken_pier(pixel.position_2d() - wreck.at, wreck, shot),
  )
  pass.draw_quads(
    gpu.Buffer.of(commotion.splashes),
    :alpha,
    splash => Quad.square(splash.at, splash.radius),
    (pixel, splash) => spray(pixel.position_2d(), splash),
  )
  pass.draw_quads(
    @pieces,
    :alpha,
    piece => Quad.rectangle(piece.at, vec2(piece.length, 0.45) * min(piece.life, 1), piece.angle),
    (pixel, piece) => {
      edge = smoothstep(0.5, 0.3, (pixel.uv.y - 0.5).abs())
      (piece.color * mix(1.4, 0.7, pixel.uv.y)).with_alpha(edge)
    },
  )
}

// A pier falls upstream, into the hole that undermined it.
fn sunken_pier(offset: Vec2, wreck: Wreck, shot: Shot) -> Rgba {
  stone = bridges.pier_color(
    (offset + vec2(1.2, 0) * wreck.fall()).rotate(direction(wreck.fall() * 0.6)),
    shot,
  )
  (stone.rgb() * mix(1, 0.5, wreck.fall())).with_alpha(
    stone.a * mix(1, 0.7, wreck.fall()) * wreck.showing()
  )
}

// A ragged ring of white water spreads out and thins.
fn spray(at: Vec2, splash: Splash) -> Rgba {
  age = splash.age / commotion.splash_seconds
  from_ring = (at - splash.at).length() / splash.radius - (1 - (1 - age).powi(3)) * 0.75
  ring = smoothstep(0.04, -0.02, from_ring + noise(at * 2) * 0.08) * smoothstep(-0.5, 0, from_ring)
  srgb(0xffffff).with_alpha(ring * (1 - age) * smoothstep(0, 0.05, age) * (0.5 + noise(at * 4)))
}
