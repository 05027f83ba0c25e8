// Which part of the valley the main picture shows. Places are in cells.
import shading { Camera2d, Vec2, exp, vec2 }
import ./model/crossing { Crossing }
import ./model/grid

pub const closest: F32 = 16
pub const farthest: F32 = 72
const usual: F32 = 48

// The picture may show this much of the fields beyond the north and south sides of the grid.
const margin: F32 = 8

// A pointer within this many cells of a bridge is over it.
const bridge_reach: F32 = 16

// `height` is how many cells the picture shows from top to bottom, and `aspect` is its width over
// its height. While there's a `goal`, the camera glides toward it.
pub type Camera {
  pub readonly center: Vec2 = place_of(:ford),
  pub readonly height: F32 = usual,
  aspect: F32 = 2,
  goal: Vec2? = place_of(:ford),
}

pub fn Camera.new() -> Camera { Camera {} }

pub fn place_of(site: Crossing) -> Vec2 { vec2(F32(site.column), F32(site.north + site.south) / 2) }

pub fn Camera.view(self) -> Camera2d {
  size = vec2(@aspect, 1) * @height
  Camera2d { top_left: @center - size / 2, size }
}

// The place under a point that runs from (0, 0) to (1, 1) across the picture.
pub fn Camera.place_under(self, point: Vec2) -> Vec2 { @view().top_left + point * @view().size }

pub fn Camera.glide_to(edit self, place: Vec2) { @goal = place }

// Zooms about a point of the picture, and then slides it along. Both are in shares of its size.
pub fn Camera.follow(edit self, point: Vec2, slide: Vec2, zoom: F32) {
  held = @place_under(point)
  @height = (@height / max(zoom, 0.01)).clamp(closest, farthest)
  @center += held - @place_under(point + slide)
  @goal = none
  @keep_in_valley()
}

// Zooms about the middle of the picture, but keeps this bridge well inside it. If the bridge wasn't
// in it, any glide toward it goes on.
pub fn Camera.zoom_keeping(edit self, site: Crossing, zoom: F32) {
  (was_shown, part, goal) = (@shows(site), @nearest_part_of(site), @goal)
  @follow(vec2(0.5, 0.5), Vec2.zero(), zoom)
  if was_shown {
    slack = @view().size / 3
    @center = @center.max(part - slack).min(part + slack)
    @keep_in_valley()
  } else {
    @goal = goal
  }
}

// Whether any of a bridge is in the picture.
pub fn Camera.shows(self, site: Crossing) -> Bool {
  (offset, half) = (@nearest_part_of(site) - @center, @view().size / 2)
  offset.x.abs() <= half.x and offset.y.abs() <= half.y
}

fn Camera.nearest_part_of(self, site: Crossing) -> Vec2 {
  vec2(F32(site.column), @center.y.clamp(F32(site.north), F32(site.south)))
}

// The crossing to choose, once the picture has been slid by this much. That's the one nearest its
// middle, except that the middle of a wide picture stops short of the end bridges. So reaching an
// end chooses its bridge, which stays chosen until the picture is nearer to the view of another.
pub fn Camera.crossing_dragged_to(self, chosen: Crossing, slide: F32) -> Crossing {
  if slide > 0 and @way_to(0) == 0 { return :ford }
  if slide < 0 and @way_to(grid.columns) == 0 { return :sands }
  nearest = crossing.nearest(@center.x)
  if @way_to(chosen.column) <= @way_to(nearest.column) { chosen } else { nearest }
}

// The same for the wheel or a pinch, at a point of the picture. These keep the chosen bridge for as
// long as it's in the picture, unless they're over another.
pub fn Camera.crossing_zoomed_on(self, chosen: Crossing, point: Vec2, slide: F32) -> Crossing {
  x = @place_under(point).x
  is_over_another =
    Crossing.all.any(site => site != chosen and (F32(site.column) - x).abs() < bridge_reach)
  if @shows(chosen) and not is_over_another { chosen } else { @crossing_dragged_to(chosen, slide) }
}

// How far the picture would move, to have a column as near its middle as it can.
fn Camera.way_to(self, column: Int) -> F32 {
  (@within_valley(vec2(F32(column), @center.y)).x - @center.x).abs()
}

pub fn Camera.step(edit self, seconds: F32, aspect: F32) {
  @aspect = aspect
  if @goal is some(goal) { @center = goal.mix(@center, exp(-seconds * 7)) }
  @keep_in_valley()
}

fn Camera.keep_in_valley(edit self) {
  @height = min(@height, F32(grid.columns) / @aspect)
  @center = @within_valley(@center)
}

// The nearest center to this one that keeps the picture in the valley.
fn Camera.within_valley(self, center: Vec2) -> Vec2 {
  half = @view().size / 2
  (first, last) = (vec2(0, -margin), vec2(F32(grid.columns), F32(grid.rows) + margin))
  center.max(first + half).min(last - half)
}
