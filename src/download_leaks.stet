// The leaks that keep an accepted batch from being downloaded. Its installation goes from the lists
// that it replaced to the current ones.
import ./forbidden { Leak, Passage }
import ./installation { current_lists, Hop, Installation, may_open_at, may_shut_at }
import ./leaks
import ./policy { Lists }
import ./routed { Routed }
import ./state { State }

// It's shut before an accepted batch's first step. The leak names the earliest step after which it
// isn't, and its example gets through then.
spec fn is_opened(leak: Leak, state: State, id: Str, order: [Text], forbidden: Routed) -> Bool {
  leak.is_temporary and any step in 0..order.size {
    leak.after_installing == order[step]
      and leak.passage.is_real(forbidden, hop => state.download_list(id, order[..step + 1], hop))
      and if state.shuts(forbidden) {
        state.download_shuts(id, [], forbidden)
          and every earlier in 0..step { state.download_shuts(id, order[..earlier + 1], forbidden) }
      }
  }
}

pub spec fn are_opened(found: [Leak], state: State, id: Str, order: [Text]) -> Bool {
  every leak in found {
    state.forbidden.row(leak.name) is some(forbidden)
      and is_opened(leak, state, id, order, forbidden)
  }
}

pub spec fn name_all_opened(found: [Leak], state: State, id: Str, order: [Text]) -> Bool {
  every name: Text {
    if state.forbidden.row(name) is some(forbidden) {
      (any leak in found { leak.name == name }) or state.download_never_opens(id, order, forbidden)
    }
  }
}

// The batch's lists are all current, and `replaced` has the ones that it was rehearsed on.
spec fn were_replaced_by_batch(replaced: Lists, state: State, id: Str) -> Bool {
  every name: Text {
    replaced.get(name) == state.rehearsals.row((id, name))?.before
      and if state.rehearsals.row((id, name)) is some(rehearsal) {
        state.firewalls.row(name)?.policy == rehearsal.after
      }
  }
}

// Returns a leak for each forbidden connection that an accepted batch would open partway through
// its installation, in order of name.
pub fn find(state: State, id: Str, replaced: Lists, order: [Text]) -> List<Leak> {
  proved require were_replaced_by_batch(replaced, state, id)
  claim are_opened(result, state, id, order)
  claim if state.is_sealed() { name_all_opened(result, state, id, order) }
  claim if state.is_sealed() { result.is_empty() == state.download_opens_nothing(id, order) }

  found = leaks.collect(state, (name, row) => find_one(state, id, replaced, order, name, row))
  prove if state.is_sealed() and found.first() is some(leak) {
    state.forbidden.row(leak.name) is some(forbidden)
      and not state.download_never_opens(id, order, forbidden)
  }

  found
}

fn find_one(
  state: State,
  id: Str,
  replaced: Lists,
  order: [Text],
  name: Str,
  forbidden: Routed,
) -> Leak? {
  proved require were_replaced_by_batch(replaced, state, id)
  claim if result is some(leak) {
    leak.name == name and is_opened(leak, state, id, order, forbidden)
  }

  claim if result is none and state.shuts(forbidden) {
    state.download_never_opens(id, order, forbidden)
  }

  // A route with just one of the batch's firewalls goes straight to its current lists.
  first = try forbidden.route.first_where(hop => replaced.has(hop))
  if forbidden.route.all(hop => hop == first or not replaced.has(hop)) {
    prove every step in 0..order.size {
      if state.shuts(forbidden) and state.download_shuts(id, [], forbidden) {
        state.download_shuts(id, order[..step + 1], forbidden)
      }
    } by {
      cases order[..step + 1].has(first)
    }

    return none
  }

  batch = Installation { before: replaced, after: current_lists }
  hops = batch.hops(state, forbidden)
  for step, firewall in order {
    invariant if state.shuts(forbidden) and state.download_shuts(id, [], forbidden) {
      state.download_shuts(id, order[..step], forbidden)
        and every earlier in 0..step { state.download_shuts(id, order[..earlier + 1], forbidden) }
    }

    if not may_open_at(hops, firewall) { continue }
    passage = passage_during(state, id, batch, order[..step + 1], forbidden, hops) else continue

    // If it leaked all along, the batch is needed to shut it.
    if passage_during(state, id, batch, [], forbidden, hops) is not none { return none }
    return Leak { name, is_temporary: true, after_installing: firewall, passage }
  }

  none
}

fn passage_during(
  state: State,
  id: Str,
  batch: Installation,
  installed: [Text],
  forbidden: Routed,
  hops: [Hop],
) -> Passage? {
  proved require were_replaced_by_batch(batch.before, state, id) and batch.after.is_empty()
  proved require batch.has_hops(state, forbidden, hops)
  claim if result is some(passage) {
    passage.is_real(forbidden, hop => state.download_list(id, installed, hop))
  }

  claim if result is none and state.shuts(forbidden) {
    state.download_shuts(id, installed, forbidden)
  }

  prove every hop: Text {
    batch.list_of(state, hop, installed.has(hop)) == state.download_list(id, installed, hop)
  }

  // The last step leaves the current lists, and state.stet proves that those leak nothing. So
  // whatever gets through now has to be shut by a step that's still to come.
  waiting = batch.before.keys().filter(firewall => not installed.has(firewall))
  if not waiting.any(firewall => may_shut_at(hops, firewall)) { return none }
  batch.find_passage(state, installed, forbidden, hops)
}
