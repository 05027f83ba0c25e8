// What `step` and `obey` claim, under the headings of README.md's proved rules. `before` and
// `after` are the world at the two ends of a step or an order, and `told` and `refusal` are what it
// returned.
part of world

// The river once the flow has done the coming step's work, and before any load lands. It doesn't
// depend on the loads, so they shelter nothing while they're on their way.
spec fn washed_in(world: World) -> River {
  var next = if world.waiting == :brought {
    river.as_brought(world.state.river)
  } else {
    world.state.river
  }

  _ = next.step()
  next
}

// ## Every grain is counted
// The claims on Bed, Layer and World keep the counts adding up.

spec fn step_counts_every_grain(before: World, after: World) -> Bool {
  (was, washed, now) = (before.state.river, washed_in(before), after.state.river)
  rules.crosses_only_at_the_edges(was.bed, washed.bed, washed.erosion.strengths)
    and washed.bed.yard - was.bed.yard == 24 * (now.weather.floods_past - was.weather.floods_past)
}

// An order moves no sand or stone, and makes no rock.
spec fn order_counts_every_grain(before: World, after: World) -> Bool {
  rules.moves_only_the_players_rock(before.state.river.bed, after.state.river.bed)
}

// ## A grain moves only in flow that's strong enough for its size

spec fn step_moves_grains_only_in_strong_flow(before: World, after: World) -> Bool {
  (was, washed, now) = (before.state.river, washed_in(before), after.state.river)
  rules.leaves_only_in_strong_flow(was.bed, washed.bed, washed.erosion.strengths)
    and rules.arrives_only_in_strong_flow(was.bed, washed.bed, washed.erosion.strengths)
    and now.erosion.strengths == washed.erosion.strengths
}

// ## Dry ground and still water lose nothing

spec fn step_spares_dry_and_still_cells(before: World, after: World) -> Bool {
  (was, washed, now) = (before.state.river, washed_in(before), after.state.river)
  rules.spares_slack_cells(was.bed, washed.bed, washed.water, was.bridges)
    and identical(now.water, washed.water)
}

// ## A pier fails just when the bed drops below its footing

// Only undermining takes a pier away, and the page is told of each fall once.
spec fn step_topples_just_the_undermined(before: World, after: World, told: [News]) -> Bool {
  (was, washed, now) = (before.state.river, washed_in(before), after.state.river)
  rules.hides_no_undermining(was.bed, washed.bed, was.bridges)
    and rules.keeps_just_the_sound(was.bridges, now.bridges, washed.bed)
    and not rules.has_undermined_pier(now.bridges, now.bed)
    and told.filter(news => news is :fell(_))
      == river.falls(was.bridges, washed.bed).map(fall => News.fell(fall.site))
}

// An undermined pier has to fall, however many orders come before the next step.
spec fn order_saves_no_undermined_pier(before: World, after: World) -> Bool {
  (was, now) = (before.state.river, after.state.river)
  rules.saves_no_undermined_pier(was.bed, now.bed, was.bridges)
}

// ## Every pier that falls is counted once

// Each flood gets one row of the ledger as it passes, and by then every fall is in just one row.
spec fn step_counts_each_fall_once(before: World, after: World, told: [News]) -> Bool {
  (was, now) = (before.state, after.state)
  floods = now.river.weather.floods_past - was.river.weather.floods_past
  falls = river.falls(was.river.bridges, washed_in(before).bed).size
  told.count(news => news is :flood_passed(_)) == floods
    and logbook.entered_losses(told) + now.book.piers_lost == was.book.piers_lost + falls
    and (floods == 0 or now.book.piers_lost == 0)
}

// No order counts a pier as lost, not even one that removes it.
spec fn order_counts_no_fall(before: World, after: World) -> Bool {
  identical(after.state.book, before.state.book)
}

// ## Rock that's ordered in a flood never lands before its five seconds are up

// After the flow, nothing changes the bed but the loads that are due. The others come a step
// nearer.
spec fn step_lands_no_load_early(before: World, after: World) -> Bool {
  (due, washed, now) = (haulage.due_of(before.state.loads), washed_in(before), after.state.river)
  haulage.lands_only(due, washed, now)
    and identical(after.state.loads[..], haulage.a_step_on(before.state.loads))
    and if due.is_empty() {
      identical(now.bed, washed.bed) and identical(now.erosion, washed.erosion)
    }
}

// In a flood, no order puts rock in the river. One for rock sets a load on its way, behind the
// others and with five seconds to go, and no order does anything else to the loads.
spec fn order_lands_no_load_early(
  before: World,
  after: World,
  order: Order,
  refusal: Refusal?,
) -> Bool {
  (was, now) = (before.state, after.state)
  if not was.river.weather.is_flooding() { return identical(now.loads, was.loads) }
  identical(now.river.bed, was.river.bed)
    and identical(now.river.erosion, was.river.erosion)
    and if refusal is none and order is :drop_rock(at) {
      now.loads.last() is some(load)
        and identical(now.loads, was.loads + [load])
        and identical(load.at, at)
        and load.boulders == min(12, was.river.bed.yard - haulage.boulders_in(was.loads))
        and load.steps_left == 5 * 60
    } else {
      identical(now.loads, was.loads)
    }
}

// ## Fresh rock is bare

spec fn step_leaves_fresh_rock_bare(before: World, after: World) -> Bool {
  (was, washed, now) = (before.state.river, washed_in(before), after.state.river)
  rules.leaves_new_rock_bare(was.bed, washed.bed, washed.erosion)
    and rules.leaves_new_rock_bare(was.bed, now.bed, now.erosion)
}

spec fn order_leaves_fresh_rock_bare(before: World, after: World) -> Bool {
  (was, now) = (before.state.river, after.state.river)
  rules.leaves_new_rock_bare(was.bed, now.bed, now.erosion)
}

// ## The record of the digging is true, and lasts

// That a load leaves the record as the flow left it is part of `step_lands_no_load_early`.
spec fn step_records_the_digging(before: World) -> Bool {
  rules.records_the_digging(before.state.river.bed, washed_in(before).bed)
}

// Lifting a boulder can bare a lower bed than the record has, which is the only way that an order
// changes that.
spec fn order_records_the_digging(before: World, after: World, order: Order) -> Bool {
  (was, now) = (before.state.river.bed, after.state.river.bed)
  rules.records_the_digging(was, now) and (order is :lift_rock(_) or now.deepest == was.deepest)
}

// ## The masons only build, and are never at a loss

// They build only at low water, and only while they're hired. Whenever a pier is due there, they
// set one, unless every bridge is open.
spec fn step_lets_the_masons_build(before: World, after: World) -> Bool {
  (masons, was, now) = (before.state.masons, before.state.river, after.state.river)
  is_none_built = rules.adds_no_pier(was.bridges, now.bridges)
  (if now.weather.is_flooding() or not masons.are_hired { is_none_built })
    and if masons.is_due() and not now.weather.is_flooding() {
      now.bridges.all(standing => standing.is_open()) or not is_none_built
    }
}

// ## An order does only what it says

spec fn order_does_only_what_it_says(
  before: World,
  after: World,
  order: Order,
  refusal: Refusal?,
) -> Bool {
  (was, now) = (before.state.river, after.state.river)
  (refusal is none or identical(after, before))
    and moves_only_the_rock_named(was.bed, now.bed, order)
    and moves_only_the_piers_named(was, now, order)
    and works_only_at_low_water(was, now, order, refusal)
    and changes_the_weather_only_if_asked(before, after, order)
    and changes_the_masons_only_if_asked(before, after, order, refusal)
}

// Rock is tipped a load at a time, and is tipped or lifted only near the place that was named.
spec fn moves_only_the_rock_named(was: Bed, now: Bed, order: Order) -> Bool {
  (order is :lift_rock(_) or rules.takes_no_rock(was, now))
    and (order is :drop_rock(_) or rules.takes_no_rock(now, was))
    and was.yard - now.yard <= 12
    and if order is :drop_rock(at) | :lift_rock(at) { riprap.moves_rock_only_near(at, was, now) }
}

// A pier goes only if the player asks for that, and comes only to the bridge that was named.
spec fn moves_only_the_piers_named(was: River, now: River, order: Order) -> Bool {
  (every k, before in was.bridges {
    every pier in before.piers {
      now.bridges[k].piers.has(pier) or order.clears(before.site, pier.row)
    }
  })
    and every k, after in now.bridges {
      every pier in after.piers {
        was.bridges[k].piers.has(pier)
          or (order.builds(after.site, pier.row)
            and not bridge.is_undermined(pier, after.site, now.bed))
      }
    }
}

// In a flood, ordering rock is the only work that can be done. At low water, a pier is set wherever
// there's room, and removed when that's asked for.
spec fn works_only_at_low_water(was: River, now: River, order: Order, refusal: Refusal?) -> Bool {
  if was.weather.is_flooding() {
    return now.bridges == was.bridges and rules.takes_no_rock(was.bed, now.bed)
  }

  match order {
    :set_pier(site, row) if was.bridge(site).has_room_at(row) => {
      refusal is none and now.bridge(site).piers.any(pier => pier.row == row)
    }
    :remove_pier(site, row) => {
      refusal is none and now.bridge(site).piers.all(pier => pier.row != row)
    }
    else => true
  }
}

// Asking for a flood can't skip one or restart it. At low water it begins the next, and that's all.
spec fn changes_the_weather_only_if_asked(before: World, after: World, order: Order) -> Bool {
  (was, now) = (before.state.river, after.state.river)
  now.weather.floods_past == was.weather.floods_past
    and (order is :bring_flood or identical(now.weather, was.weather))
    and (if was.weather.is_flooding() { now.weather.clock == was.weather.clock })
    and if order is :bring_flood and was.weather.clock < 0 and after.waiting is none {
      identical(now, river.as_brought(was)) and identical(after.state.masons, before.state.masons)
    }
}

// They're hired only when that's asked for, and stop only then or when a pier is moved.
spec fn changes_the_masons_only_if_asked(
  before: World,
  after: World,
  order: Order,
  refusal: Refusal?,
) -> Bool {
  after.state.masons.are_hired == match order {
    :hire_masons(are_hired) => are_hired
    else => before.state.masons.are_hired and not (refusal is none and order.moves_piers())
  }
}

// ## Trying again leaves no trace in the river
// `try_again` claims what going back restores, and comparisons.stet how the game then goes on.

// A river that was waiting floods at once.
spec fn step_keeps_the_way_back(before: World, after: World) -> Bool {
  after.waiting is none
    and (before.waiting is none or after.state.river.weather.is_flooding())
    and keeps_the_brink(before, after, before.waiting else :due)
}

// No order ends the wait, and asking for the flood meanwhile can't make it a different one.
spec fn order_keeps_the_way_back(before: World, after: World, order: Order) -> Bool {
  after.waiting == before.waiting
    and keeps_the_brink(before, after, :brought)
    and if after.waiting is not none and order is :bring_flood { identical(after, before) }
}

// The brink is the moment just before a flood began, and changes at no other time.
spec fn keeps_the_brink(before: World, after: World, onset: Onset) -> Bool {
  if begins_a_flood(before, after) {
    is_brink_of(before, onset, after.brink)
  } else {
    identical(after.brink, before.brink)
  }
}

spec fn is_brink_of(world: World, onset: Onset, kept: Brink?) -> Bool {
  kept is some(moment) and identical(moment.state, world.state) and moment.onset == onset
}

spec fn begins_a_flood(before: World, after: World) -> Bool {
  before.state.river.weather.clock < 0 <= after.state.river.weather.clock
}

// ## The inspection is true of every pier, and lists each once
// These keep a try true of the river, and inspection.stet claims that the lines are true of the
// try.

// A try begins from the brink, and takes in the bed after every step, down to the one with which it
// passes. It's then the one that's inspected.
spec fn step_keeps_the_inspection_true(before: World, after: World) -> Bool {
  (was, washed) = (before.state.river, washed_in(before))
  (if is_truly_watched(before) { is_truly_watched(after) })
    and (if is_truly_watched(before) and before.inspector.under_way is some(so_far) {
      after.inspector.newest() is some(trial)
        and trial.follows(so_far, washed.bed)
        and trial.is_true_of(was.bridges, washed.bed)
    })
    and (if begins_a_flood(before, after) {
      after.inspector.newest() is some(trial)
        and trial.bridges == was.bridges
        and every cell: Cell {
          trial.deepest[cell] == min(was.bed.level(cell), washed.bed.level(cell))
        }
    })
    and if after.state.river.weather.is_flooding() or before.inspector.under_way is none {
      identical(after.inspector.latest, before.inspector.latest)
    }
}

// An order can begin a try, but can't change one.
spec fn order_keeps_the_inspection_true(before: World, after: World) -> Bool {
  (if is_truly_watched(before) { is_truly_watched(after) })
    and identical(after.inspector.latest, before.inspector.latest)
    and if begins_a_flood(before, after) {
      after.inspector.under_way is some(trial) and trial.begins_from(before.state.river)
    } else {
      identical(after.inspector.under_way, before.inspector.under_way)
    }
}

// Whether the try that's under way, if any, is true of the river. A new game begins so, and each
// step and order keeps it so.
spec fn is_truly_watched(world: World) -> Bool {
  if world.inspector.under_way is some(trial) {
    world.state.river.weather.is_flooding()
      and trial.is_true_of(world.state.river.bridges, world.state.river.bed)
  }
}

// ## A reopened game goes on just as the saved one would have
// `save_of` claims that it reads back as the same game, and comparisons.stet that that's enough.

// Whether two worlds differ only in what's there for show.
spec fn is_same_game(a: World, b: World) -> Bool {
  identical(a.state, b.state)
    and identical(a.inspector, b.inspector)
    and identical(a.brink, b.brink)
    and a.waiting == b.waiting
}
