// How a flood begins, so that it can be inspected and tried again.
part of world

// Ends any wait, and marks the brink if the coming step is a flood's first.
fn ready_for_a_flood(edit world: World) {
  spec is_brought = old world.waiting == :brought

  claim world.waiting is none
  claim identical(world.state.masons, old world.state.masons)
    and identical(world.state.book, old world.state.book)
  claim identical(
    world.state.river,
    if is_brought { river.as_brought(old world.state.river) } else { old world.state.river },
  )
  claim if is_brought or old world.state.river.weather.breaks_within(step_seconds) {
    is_brink_of(old world, old world.waiting else :due, world.brink)
  } else {
    identical(world.brink, old world.brink)
  }

  claim if is_brought or old world.state.river.weather.breaks_within(step_seconds) {
    world.inspector.under_way is some(trial)
      and trial.begins_from(world.state.river)
      and trial.is_true_of(world.state.river.bridges, world.state.river.bed)
  } else {
    identical(world.inspector, old world.inspector)
  }

  if world.waiting.take() == :brought {
    bring_flood(edit world)
  } else if world.state.river.weather.breaks_within(step_seconds) {
    mark_the_brink(edit world, :due)
  }
}

fn bring_flood(edit world: World) {
  proved require world.waiting is none

  if world.state.river.weather.clock < 0 { mark_the_brink(edit world, :brought) }
  world.state.river.bring_flood()
}

fn mark_the_brink(edit world: World, onset: Onset) {
  world.brink = Brink { state: world.state, onset }
  world.inspector.begin(world.state.river)
}

fn can_try_again(world: World) -> Bool {
  world.brink is not none and not world.state.river.weather.is_flooding()
}
