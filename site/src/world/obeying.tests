import ../model/river { prop_up_a_pier }
import ../orders { Tool }

// ## Orders

test "spacing piers evenly clears away the others, and keeps the footing of one that's in place" {
  var world = new()
  kept = world.state.river.bridge(:ford).piers[0]
  take_steps(edit world, a_second)
  expect obey(edit world, :remove_pier(:ford, 29)) is none
  expect obey(edit world, :set_pier(:ford, 31)) is none
  expect obey(edit world, :space_piers(:ford)) is none
  piers = world.state.river.bridge(:ford).piers
  expect piers.map(pier => pier.row) == [22, 29, 36] and piers[0] == kept
}

test "an order that can't be carried out says why" {
  var world = new()
  expect obey(edit world, :set_pier(:ford, 24)) == :no_room
  expect obey(edit world, :drop_rock(vec2(40, -7))) == :too_far
  expect obey(edit world, :lift_rock(vec2(40, 28))) == :nothing_there
  expect obey(edit world, :bring_flood) is none
  expect obey(edit world, :space_piers(:bend)) == :in_flood
}

test "a pier that's refused leaves the masons at work" {
  var world = new()
  expect obey(edit world, :set_pier(:ford, 24)) == :no_room and survey_of(world).has_masons
}

test "rock can't be tipped back to save a pier whose bed has already dropped below its footing" {
  var world = new()
  nose = prop_up_a_pier(edit world.state.river)
  expect obey(edit world, :lift_rock(nose)) is none
  expect survey_of(world).gauges_at(:ford)[1].spare < 0

  // While the river is paused, no step comes between the two orders.
  expect obey(edit world, :drop_rock(nose)) == :pier_falling
  expect step(edit world) == [:fell(:ford)]
  expect obey(edit world, :drop_rock(nose)) is none
}

test "a click anywhere with any tool is carried out or refused" (tool: Tool, x: F32, y: F32) {
  set_time_limit(3m)
  var world = new()
  before = copy world.state.river.bridges
  order = tool.aim(vec2(x, y), world.state.river.bridges)
  match obey(edit world, order) {
    none => expect world.state.river.bridges != before or world.state.river.bed.yard < 72
    some(refusal) => expect refusal == match tool {
      :pier => Refusal.no_room
      :rock => :too_far
      :lift => :nothing_there
    }
  }
}

// ## Rock in a flood

fn boulders_in_the_river(world: World) -> Int {
  survey_of(world).accounts[Int(Grain.rock)].in_river
}

// The boulders that can be ordered, those on the way, and those in the river.
fn rock_of(world: World) -> (Int, Int, Int) {
  now = survey_of(world)
  (now.yard, haulage.boulders_in(now.loads), boulders_in_the_river(world))
}

test "each load takes its own 300 steps, shelters nothing meanwhile, and splashes as it lands" {
  set_time_limit(5m)
  var world = new(), bare = new()
  expect obey(edit world, :bring_flood) is none and obey(edit bare, :bring_flood) is none
  guard_pier(edit world, :ford, 42)
  take_steps(edit world, 1)
  guard_pier(edit world, :ford, 14)
  expect survey_of(world).commotion.splashes.is_empty()

  take_steps(edit world, 298)
  take_steps(edit bare, 299)
  expect rock_of(world) == (48, 24, 0) and world.state.river == bare.state.river
  take_steps(edit world, 1)
  expect rock_of(world) == (48, 12, 12)
  expect survey_of(world).commotion.splashes.map(splash => splash.at) == [vec2(45.5, 36)]
  take_steps(edit world, 1)
  expect rock_of(world) == (48, 0, 24)
}

test "in a flood, an order for rock is refused just where it is at low water" {
  x = each(F32(-2.2), -2, 40, 466, 466.2)
  var calm = new(), flooded = new()
  expect obey(edit flooded, :bring_flood) is none
  for y in [F32(-7), -2.2, -2, 0, 29, 58, 58.2] {
    order = Order.drop_rock(vec2(x, y))
    expect obey(edit flooded, order) == obey(edit calm, order)
    expect survey_of(flooded).yard == survey_of(calm).yard
  }
}

test "a load keeps its size when the quarry sends more, and its boulders can't be tipped meanwhile" {
  set_time_limit(5m)
  var world = new()
  for _ in 0..67 { world.state.river.drop_rock(vec2(80, 33), boulders: 1) }
  near_the_end(edit world)
  guard_pier(edit world, :ford, 42)
  expect rock_of(world) == (0, 5, 67) and obey(edit world, :drop_rock(vec2(20, 28))) == :no_rock

  _ = through_a_flood(edit world)
  expect rock_of(world) == (24, 5, 67)
  if each(false, true) {
    world.state.river.drop_rock(vec2(80, 33), boulders: 3)
    for _ in 0..2 { guard_pier(edit world, :ford, 14) }
    expect rock_of(world) == (0, 5, 91) and obey(edit world, :drop_rock(vec2(20, 28))) == :no_rock
  }

  (yard, _, in_river) = rock_of(world)
  take_steps(edit world, 5 * a_second)
  expect rock_of(world) == (yard, 0, in_river + 5)
}

test "a load that's due can't save a pier that's already undermined, and still lands on time" {
  var world = new()
  nose = prop_up_a_pier(edit world.state.river)
  world.state.loads = [Load { at: nose, boulders: 12, steps_left: 1 }]
  expect obey(edit world, :lift_rock(nose)) is none
  expect step(edit world) == [:fell(:ford)] and rock_of(world) == (60, 0, 12)
}

test "a load that outlasts its flood is saved, and is on its way again at each try of the next" {
  set_time_limit(5m)
  var world = new()
  near_the_end(edit world)
  guard_pier(edit world, :ford, 42)
  _ = through_a_flood(edit world)
  loads = copy world.state.loads
  near_the_end(edit world)
  guard_pier(edit world, :ford, 14)
  _ = through_a_flood(edit world)

  world = (reopen(save_of(world, [])) else panic("it's readable")).0
  expect rock_of(world) == (96, 24, 0)
  take_steps(edit world, 5 * a_second)
  expect rock_of(world) == (96, 0, 24) and try_again(edit world) == 1
  expect rock_of(world) == (84, 12, 0) and world.state.loads == loads
  take_steps(edit world, 5 * a_second)
  expect rock_of(world) == (84, 0, 12)
}
