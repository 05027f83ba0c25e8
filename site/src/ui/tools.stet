// The tool in the player's hand, and where it's pointing.
import shading { Vec2, vec2 }
import ./game
import ./lookout
import ../model/crossing
import ../orders { Order, Tool }

pub var held = Tool.pier
var pointer: Vec2? = none

// What a click, or Enter, would ask for.
pub live aim: Order? = (lookout.mark else @pointer).map(at => @held.aim(at, game.latest.bridges))

pub fn pick_up(tool: Tool) { @held = tool }

pub fn hover(at: Vec2?) {
  @pointer = at
  if at is not none { lookout.clear_mark() }
}

pub fn use_at(at: Vec2) {
  lookout.choose(crossing.nearest(at.x))
  game.give(@held.aim(at, game.latest.bridges))
}

// The arrows aim the tool, and Enter or the space bar uses it. Plus and minus zoom, since a narrow
// window has no buttons for that.
pub fn press(event: KeyEvent) {
  if event.ctrl or event.alt or event.meta { return }
  stride: F32 = if event.shift { 8 } else { 1 }
  match event.key {
    "ArrowLeft" => lookout.move_mark(vec2(-stride, 0))
    "ArrowRight" => lookout.move_mark(vec2(stride, 0))
    "ArrowUp" => lookout.move_mark(vec2(0, -stride))
    "ArrowDown" => lookout.move_mark(vec2(0, stride))
    "Enter" | " " => if not event.repeat { use_at_mark() }
    "+" | "=" => lookout.zoom_at_mark(2)
    "-" => lookout.zoom_at_mark(0.5)
    else => return
  }

  event.prevent_default()
}

// If there's no mark yet, this only shows it, so that nothing is done unseen.
fn use_at_mark() {
  if lookout.mark is some(at) { use_at(at) } else { lookout.move_mark(Vec2.zero()) }
}
