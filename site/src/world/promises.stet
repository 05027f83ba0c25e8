// The spec functions that the claims about a World use.
part of world

// The river once the flow has done the coming step's work, and before any load lands. It doesn't
// depend on the loads, so they shelter nothing while they're on their way.
spec fn washed_in(world: World) -> River {
  var next = if world.waiting == :brought {
    river.as_brought(world.state.river)
  } else {
    world.state.river
  }

  _ = next.step()
  next
}

spec fn is_brink_of(world: World, onset: Onset, kept: Brink?) -> Bool {
  kept is some(moment) and identical(moment.state, world.state) and moment.onset == onset
}

// The brink is the moment just before a flood began, and changes at no other time.
spec fn keeps_the_brink(before: World, after: World, onset: Onset) -> Bool {
  if before.state.river.weather.clock < 0 <= after.state.river.weather.clock {
    is_brink_of(before, onset, after.brink)
  } else {
    identical(after.brink, before.brink)
  }
}

// Whether the try that's under way, if any, is true of the river. A new game begins so, and each
// step and order keeps it so.
spec fn is_truly_watched(world: World) -> Bool {
  if world.inspector.under_way is some(trial) {
    world.state.river.weather.is_flooding()
      and trial.is_true_of(world.state.river.bridges, world.state.river.bed)
  }
}

// Whether two worlds differ only in what's there for show.
spec fn is_same_game(a: World, b: World) -> Bool {
  identical(a.state, b.state)
    and identical(a.inspector, b.inspector)
    and identical(a.brink, b.brink)
    and a.waiting == b.waiting
}
