// The rules that compare two games. Nothing calls these functions, which are only here to be
// proved.
part of world

// Nothing that a save leaves out can change how a game goes on, through any steps and orders.
pub fn steps_alike(edit a: World, edit b: World) -> ProofOnly<Bool> {
  claim if is_same_game(old a, old b) { result and is_same_game(a, b) }

  (told_a, told_b) = (step(edit a), step(edit b))
  proof_only(identical(told_a, told_b))
}

pub fn obeys_alike(edit a: World, edit b: World, order: Order) -> Bool {
  claim if is_same_game(old a, old b) { result and is_same_game(a, b) }

  // Nor does a try that was undone change what an order does.
  claim if identical(old a.state, old b.state)
      and (order is not :bring_flood or old a.waiting == old b.waiting) {
    result and identical(a.state, b.state)
  }

  obey(edit a, order) == obey(edit b, order)
}

// Whatever tries `tried` has had, it goes on as `plain` does, whose player never went back. If its
// river is waiting on a flood that was brought, that player brings the flood now.
pub fn leaves_no_trace(edit tried: World, edit plain: World) {
  claim if identical(old tried.state, old plain.state) and old plain.waiting is none {
    identical(tried.state, plain.state)
  }

  if tried.waiting == :brought { _ = obey(edit plain, :bring_flood) }
  _ = step(edit tried)
  _ = step(edit plain)
}
