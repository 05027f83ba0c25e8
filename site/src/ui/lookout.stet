// Where the player is looking: the camera, and the crossing that the panel describes.
import shading { Vec2, vec2 }
import extra/gestures { Motion }
import ../camera { Camera }
import ../model/crossing { Crossing }

pub var lens = Camera()
pub var chosen = Crossing.ford
pub var shows_scour = true

pub fn show_scour(is_shown: Bool) { @shows_scour = is_shown }

pub fn choose(site: Crossing) { @chosen = site }

pub fn visit(site: Crossing) {
  @chosen = site
  @lens.glide_to(site)
}

// `width` and `height` are the picture's, in the same pixels as the motion.
pub fn follow(motion: Motion, width: F64, height: F64) {
  (to, slide) =
    (share(motion.x, motion.y, width, height), share(motion.dx, motion.dy, width, height))
  @lens.follow(to - slide, slide, F32(motion.scale))
  @chosen = crossing.nearest(@lens.center.x)
}

pub fn zoom(by: F64) { @lens.follow(vec2(0.5, 0.5), Vec2.zero(), F32(by)) }

pub fn step(seconds: F32, aspect: F32) { @lens.step(seconds, aspect) }

pub fn place_of(event: PointerEvent) -> Vec2 {
  @lens.place_under(share(event.x, event.y, event.width, event.height))
}

fn share(x: F64, y: F64, width: F64, height: F64) -> Vec2 {
  vec2(F32(x / max(width, 1.0)), F32(y / max(height, 1.0)))
}
