// The tool in the player's hand, and where it's pointing.
import shading { Vec2 }
import ./game
import ./lookout
import ../model/crossing
import ../orders { Order }

var pointer: Vec2? = none

// What a click would ask for.
pub live aim: Order? = @pointer.map(at => orders.aim_pier(at, game.survey.bridges))

pub fn hover(at: Vec2?) { @pointer = at }

pub fn use_at(at: Vec2) {
  lookout.choose(crossing.nearest(at.x))
  game.give(orders.aim_pier(at, game.survey.bridges))
}
