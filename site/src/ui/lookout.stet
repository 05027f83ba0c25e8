// What the player is looking at: the camera, the crossing that the panel describes, the keyboard's
// mark, and whether the lasting layer is on and which view it shows.
import shading { Vec2, vec2 }
import extra/gestures { Motion }
import ../camera { Camera }
import ../inspection { Inspection, LayerView }
import ../model/crossing { Crossing }
import ../model/grid

pub var lens = Camera()
pub var chosen = Crossing.ford
pub var shows_scour = true
pub var layer = LayerView.all_floods

// Where the keyboard is aiming, while it's in use. The camera follows it, so it's never out of
// sight.
pub var mark: Vec2? = none

pub fn show_scour(is_shown: Bool) { @shows_scour = is_shown }

pub fn show_layer(to: LayerView) { (@layer, @shows_scour) = (to, true) }

pub fn show_next_layer(found: Inspection?) {
  show_layer(
    LayerView.all[Int(@layer) + 1..].first_where(next => next.is_offered(found)) else :all_floods
  )
}

pub fn give_up_withdrawn_layer(found: Inspection?) {
  if @layer.is_offered(found) { return }
  @layer = if LayerView.latest_flood.is_offered(found) { :latest_flood } else { :all_floods }
}

pub fn choose(site: Crossing) { @chosen = site }

pub fn visit(site: Crossing) {
  @chosen = site
  @lens.glide_to(camera.place_of(site))
  if @mark is not none { @mark = camera.place_of(site) }
}

// The mark begins at the middle of the chosen bridge. `by` is in cells.
pub fn move_mark(by: Vec2) {
  from = @mark else camera.place_of(@chosen)
  to = (from + by).max(Vec2.zero()).min(vec2(F32(grid.columns), F32(grid.rows)))
  @mark = to
  @chosen = crossing.nearest(to.x)
  @lens.glide_to(to)
}

pub fn zoom_at_mark(by: F64) {
  @lens.follow(vec2(0.5, 0.5), Vec2.zero(), F32(by))
  move_mark(Vec2.zero())
}

pub fn clear_mark() { @mark = none }

// `width` and `height` are the picture's, in the same pixels as the motion.
pub fn follow(motion: Motion, width: F64, height: F64) {
  (to, slide) =
    (share(motion.x, motion.y, width, height), share(motion.dx, motion.dy, width, height))
  @lens.follow(to - slide, slide, F32(motion.scale))
  @chosen = if motion.pointer_count == 1 {
    @lens.crossing_dragged_to(@chosen, slide.x)
  } else {
    @lens.crossing_zoomed_on(@chosen, to, slide.x)
  }

  @mark = none
}

pub fn zoom(by: F64) { @lens.zoom_keeping(@chosen, F32(by)) }

pub fn step(seconds: F32, aspect: F32) { @lens.step(seconds, aspect) }

pub fn place_of(event: PointerEvent) -> Vec2 {
  @lens.place_under(share(event.x, event.y, event.width, event.height))
}

fn share(x: F64, y: F64, width: F64, height: F64) -> Vec2 {
  vec2(F32(x / max(width, 1.0)), F32(y / max(height, 1.0)))
}
