// Which part of the valley the main picture shows. Places are in cells.
import shading { Camera2d, Vec2, exp, vec2 }
import ./model/crossing { Crossing }
import ./model/grid

pub const closest: F32 = 16
pub const farthest: F32 = 72
const usual: F32 = 48

// The picture may show this much of the fields beyond the north and south sides of the grid.
const margin: F32 = 8

// `height` is how many cells the picture shows from top to bottom, and `aspect` is its width over
// its height. While there's a `goal`, the camera glides toward it.
pub type Camera {
  pub readonly center: Vec2 = place_of(:ford),
  pub readonly height: F32 = usual,
  aspect: F32 = 2,
  goal: Vec2? = place_of(:ford),
}

pub fn Camera.new() -> Camera { Camera {} }

pub fn place_of(site: Crossing) -> Vec2 { vec2(F32(site.column), F32(site.north + site.south) / 2) }

pub fn Camera.view(self) -> Camera2d {
  size = vec2(@aspect, 1) * @height
  Camera2d { top_left: @center - size / 2, size }
}

// The place under a point that runs from (0, 0) to (1, 1) across the picture.
pub fn Camera.place_under(self, point: Vec2) -> Vec2 { @view().top_left + point * @view().size }

pub fn Camera.glide_to(edit self, place: Vec2) { @goal = place }

// Zooms about a point of the picture, and then slides it along. Both are in shares of its size.
pub fn Camera.follow(edit self, point: Vec2, slide: Vec2, zoom: F32) {
  held = @place_under(point)
  @height = (@height / max(zoom, 0.01)).clamp(closest, farthest)
  @center += held - @place_under(point + slide)
  @goal = none
  @keep_in_valley()
}

pub fn Camera.step(edit self, seconds: F32, aspect: F32) {
  @aspect = aspect
  if @goal is some(goal) { @center = goal.mix(@center, exp(-seconds * 7)) }
  @keep_in_valley()
}

fn Camera.keep_in_valley(edit self) {
  @height = min(@height, F32(grid.columns) / @aspect)
  half = @view().size / 2
  (first, last) = (vec2(0, -margin), vec2(F32(grid.columns), F32(grid.rows) + margin))
  @center = @center.max(first + half).min(last - half)
}
