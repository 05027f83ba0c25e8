// The tool in the player's hand, and where it's pointing.
import shading { Vec2 }
import ./game
import ./lookout
import ../model/crossing
import ../orders { Order, Tool }

pub var held = Tool.pier
var pointer: Vec2? = none

// What a click would ask for.
pub live aim: Order? = @pointer.map(at => @held.aim(at, game.latest.bridges))

pub fn pick_up(tool: Tool) { @held = tool }

pub fn hover(at: Vec2?) { @pointer = at }

pub fn use_at(at: Vec2) {
  lookout.choose(crossing.nearest(at.x))
  game.give(@held.aim(at, game.latest.bridges))
}
