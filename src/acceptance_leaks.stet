// The leaks that keep an open batch from being accepted. Its installation would go from the current
// lists to the proposed ones.
import ./forbidden { Leak }
import ./installation { current_lists, Installation, may_open_at }
import ./leaks
import ./policy { Lists }
import ./routed { Routed }
import ./state { State }

// The leak names this step, and its example gets through after it.
spec fn happens_at(
  leak: Leak,
  step: Int,
  state: State,
  id: Str,
  order: [Text],
  forbidden: Routed,
) -> Bool {
  0 <= step < order.size
    and leak.after_installing == order[step]
    and leak.is_temporary == (step < order.size - 1)
    and leak.passage.is_real(forbidden, hop => state.acceptance_list(id, order[..step + 1], hop))
}

// It's also true that a temporary leak is shut again in the end, and that no earlier step leaks.
spec fn is_exact(leak: Leak, state: State, id: Str, order: [Text], forbidden: Routed) -> Bool {
  any step in 0..order.size {
    happens_at(leak, step, state, id, order, forbidden)
      and if leak.is_temporary and state.shuts(forbidden) {
        state.acceptance_shuts(id, order, forbidden) and every earlier in 0..step {
          state.acceptance_shuts(id, order[..earlier + 1], forbidden)
        }
      }
  }
}

pub spec fn are_real(found: [Leak], state: State, id: Str, order: [Text]) -> Bool {
  every leak in found {
    state.forbidden.row(leak.name) is some(forbidden)
      and is_exact(leak, state, id, order, forbidden)
  }
}

spec fn are_from_batch(proposed: Lists, state: State, id: Str) -> Bool {
  every name: Text {
    proposed.get(name) == state.rehearsals.row((id, name))?.after
  }
}

// Returns a leak for each forbidden connection that has one after any step, in order of name.
pub fn find(state: State, id: Str, proposed: Lists, order: [Text]) -> List<Leak> {
  proved require are_from_batch(proposed, state, id)
  claim are_real(result, state, id, order)

  // None is missed.
  claim if state.is_sealed() {
    every name: Text {
      if state.forbidden.row(name) is some(forbidden) {
        (any leak in result { leak.name == name })
          or state.acceptance_never_leaks(id, order, forbidden)
      }
    }
  }

  claim if state.is_sealed() {
    result.is_empty() == state.acceptance_leaks_nothing(id, order)
  }

  found = leaks.collect(state, (name, row) => find_one(state, id, proposed, order, name, row))
  prove if found.first() is some(leak) {
    state.forbidden.row(leak.name) is some(forbidden)
      and not state.acceptance_never_leaks(id, order, forbidden)
  }

  found
}

// Only the steps that may allow more of this traffic are searched, since state.stet proves that the
// current lists leak nothing.
fn find_one(
  state: State,
  id: Str,
  proposed: Lists,
  order: [Text],
  name: Str,
  forbidden: Routed,
) -> Leak? {
  proved require are_from_batch(proposed, state, id)
  claim if result is some(leak) {
    leak.name == name and is_exact(leak, state, id, order, forbidden)
  }

  claim if result is none and state.shuts(forbidden) {
    state.acceptance_never_leaks(id, order, forbidden)
  }

  if not forbidden.route.any(hop => proposed.has(hop)) { return none }
  batch = Installation { before: current_lists, after: proposed }
  hops = batch.hops(state, forbidden)
  if not order.any(firewall => may_open_at(hops, firewall)) { return none }

  if batch.find_passage(state, order, forbidden, hops) is some(passage) {
    return Leak { name, is_temporary: false, after_installing: order.last(), passage }
  }

  prove state.acceptance_shuts(id, order, forbidden)
  for step, firewall in order[..order.size - 1] {
    invariant if state.shuts(forbidden) {
      state.acceptance_shuts(id, order[..step], forbidden)
        and every earlier in 0..step { state.acceptance_shuts(id, order[..earlier + 1], forbidden) }
    }

    if not may_open_at(hops, firewall) { continue }
    if batch.find_passage(state, order[..step + 1], forbidden, hops) is some(passage) {
      leak = Leak { name, is_temporary: true, after_installing: firewall, passage }
      prove happens_at(leak, step, state, id, order, forbidden)
      return leak
    }
  }

  none
}
