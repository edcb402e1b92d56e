// Looks for leaks of forbidden connections, on the current lists or as a batch is installed.
import ./checks { Proposed }
import ./filters { Filter }
import ./forbidden { Allowance, Leak, Passage }
import ./policy { Policy }
import ./routed { Routed }
import ./state { State }
import ./traffic { Connection, Traffic }
import ./route_search

pub fn on_current_lists(state: State, name: Str, forbidden: Routed) -> Leak? {
  claim (result is none) == state.shuts(forbidden)
  claim if result is some(leak) {
    leak.name == name
      and not leak.is_temporary
      and leak.after_installing is none
      and leak.passage.is_real(forbidden, hop => state.firewalls.row(hop)?.policy)
  }

  hops = forbidden.route.map(hop => Hop(state, Proposed(), hop, forbidden.traffic))
  passage = try find_passage(state, Proposed(), [], forbidden, hops)
  Leak { name, is_temporary: false, after_installing: none, passage }
}

// The leak names this step, and its example gets through after it.
spec fn happens_at(
  leak: Leak,
  step: Int,
  state: State,
  id: Str,
  order: [Text],
  forbidden: Routed,
) -> Bool {
  0 <= step < order.size
    and leak.after_installing == order[step]
    and leak.is_temporary == (step < order.size - 1)
    and leak.passage.is_real(forbidden, hop => state.acceptance_list(id, order[..step + 1], hop))
}

// It's also true that a temporary leak is shut again in the end, and that no earlier step leaks.
spec fn is_exact(leak: Leak, state: State, id: Str, order: [Text], forbidden: Routed) -> Bool {
  any step in 0..order.size {
    happens_at(leak, step, state, id, order, forbidden)
      and if leak.is_temporary and state.shuts(forbidden) {
        state.acceptance_shuts(id, order, forbidden) and every earlier in 0..step {
          state.acceptance_shuts(id, order[..earlier + 1], forbidden)
        }
      }
  }
}

pub spec fn are_real(found: [Leak], state: State, id: Str, order: [Text]) -> Bool {
  every leak in found {
    state.forbidden.row(leak.name) is some(forbidden)
      and is_exact(leak, state, id, order, forbidden)
  }
}

spec fn are_from_batch(proposed: Proposed, state: State, id: Str) -> Bool {
  every name: Text {
    proposed.get(name) == state.rehearsals.row((id, name))?.after
  }
}

// Returns a leak for each forbidden connection that has one after any step, in order of name.
pub fn in_batch(state: State, id: Str, proposed: Proposed, order: [Text]) -> List<Leak> {
  proved require are_from_batch(proposed, state, id)
  claim are_real(result, state, id, order)

  // None is missed.
  claim if state.is_sealed() {
    every name: Text {
      if state.forbidden.row(name) is some(forbidden) {
        (any leak in result { leak.name == name })
          or state.acceptance_never_leaks(id, order, forbidden)
      }
    }
  }

  claim if state.is_sealed() {
    result.is_empty() == state.acceptance_leaks_nothing(id, order)
  }

  var found = List<Leak>()
  rows = state.forbidden.all().to_list()
  for done, (name, forbidden) in rows {
    invariant if state.is_sealed() {
      every i in 0..done {
        state.acceptance_never_leaks(id, order, rows[i].1)
          or any leak in found { leak.name == rows[i].0 }
      }
    }

    if while_installing(state, id, proposed, order, name, forbidden) is some(leak) {
      found.push(leak)
    }
  }

  prove if found.first() is some(leak) {
    state.forbidden.row(leak.name) is some(forbidden)
      and not state.acceptance_never_leaks(id, order, forbidden)
  }

  found
}

// Only the steps that may allow more of this traffic are searched, since state.stet proves that the
// current lists leak nothing.
fn while_installing(
  state: State,
  id: Str,
  proposed: Proposed,
  order: [Text],
  name: Str,
  forbidden: Routed,
) -> Leak? {
  proved require are_from_batch(proposed, state, id)
  claim if result is some(leak) {
    leak.name == name and is_exact(leak, state, id, order, forbidden)
  }

  claim if result is none and state.shuts(forbidden) {
    state.acceptance_never_leaks(id, order, forbidden)
  }

  if not forbidden.route.any(hop => proposed.has(hop)) { return none }
  hops = forbidden.route.map(hop => Hop(state, proposed, hop, forbidden.traffic))
  if not order.any(firewall => may_open_at(hops, firewall)) { return none }

  if find_passage(state, proposed, order, forbidden, hops) is some(passage) {
    return Leak { name, is_temporary: false, after_installing: order.last(), passage }
  }

  prove state.acceptance_shuts(id, order, forbidden)
  for step, firewall in order[..order.size - 1] {
    invariant if state.shuts(forbidden) {
      state.acceptance_shuts(id, order[..step], forbidden)
        and every earlier in 0..step { state.acceptance_shuts(id, order[..earlier + 1], forbidden) }
    }

    if not may_open_at(hops, firewall) { continue }
    if find_passage(state, proposed, order[..step + 1], forbidden, hops) is some(passage) {
      leak = Leak { name, is_temporary: true, after_installing: firewall, passage }
      prove happens_at(leak, step, state, id, order, forbidden)
      return leak
    }
  }

  none
}

// It's shut before an accepted batch's first step. The leak names the earliest step after which it
// isn't, and its example gets through then.
spec fn is_opened(leak: Leak, state: State, id: Str, order: [Text], forbidden: Routed) -> Bool {
  leak.is_temporary and any step in 0..order.size {
    leak.after_installing == order[step]
      and leak.passage.is_real(forbidden, hop => state.download_list(id, order[..step + 1], hop))
      and if state.shuts(forbidden) {
        state.download_shuts(id, [], forbidden)
          and every earlier in 0..step { state.download_shuts(id, order[..earlier + 1], forbidden) }
      }
  }
}

pub spec fn are_opened(found: [Leak], state: State, id: Str, order: [Text]) -> Bool {
  every leak in found {
    state.forbidden.row(leak.name) is some(forbidden)
      and is_opened(leak, state, id, order, forbidden)
  }
}

pub spec fn name_all_opened(found: [Leak], state: State, id: Str, order: [Text]) -> Bool {
  every name: Text {
    if state.forbidden.row(name) is some(forbidden) {
      (any leak in found { leak.name == name }) or state.download_never_opens(id, order, forbidden)
    }
  }
}

// The batch's lists are all current, and `replaced` has the ones that it was rehearsed on.
spec fn were_replaced_by_batch(replaced: Proposed, state: State, id: Str) -> Bool {
  every name: Text {
    replaced.get(name) == state.rehearsals.row((id, name))?.before
      and if state.rehearsals.row((id, name)) is some(rehearsal) {
        state.firewalls.row(name)?.policy == rehearsal.after
      }
  }
}

// Returns a leak for each forbidden connection that an accepted batch would open partway through
// its installation, in order of name.
pub fn in_download(state: State, id: Str, replaced: Proposed, order: [Text]) -> List<Leak> {
  proved require were_replaced_by_batch(replaced, state, id)
  claim are_opened(result, state, id, order)
  claim if state.is_sealed() { name_all_opened(result, state, id, order) }
  claim if state.is_sealed() { result.is_empty() == state.download_opens_nothing(id, order) }

  var found = List<Leak>()
  rows = state.forbidden.all().to_list()
  for done, (name, forbidden) in rows {
    invariant if state.is_sealed() {
      every i in 0..done {
        state.download_never_opens(id, order, rows[i].1)
          or any leak in found { leak.name == rows[i].0 }
      }
    }

    if opened_partway(state, id, replaced, order, name, forbidden) is some(leak) {
      found.push(leak)
    }
  }

  prove if state.is_sealed() and found.first() is some(leak) {
    state.forbidden.row(leak.name) is some(forbidden)
      and not state.download_never_opens(id, order, forbidden)
  }

  found
}

fn opened_partway(
  state: State,
  id: Str,
  replaced: Proposed,
  order: [Text],
  name: Str,
  forbidden: Routed,
) -> Leak? {
  proved require were_replaced_by_batch(replaced, state, id)
  claim if result is some(leak) {
    leak.name == name and is_opened(leak, state, id, order, forbidden)
  }

  claim if result is none and state.shuts(forbidden) {
    state.download_never_opens(id, order, forbidden)
  }

  // A route with just one of the batch's firewalls goes straight to its current lists.
  first = try forbidden.route.first_where(hop => replaced.has(hop))
  if forbidden.route.all(hop => hop == first or not replaced.has(hop)) {
    prove every step in 0..order.size {
      if state.shuts(forbidden) and state.download_shuts(id, [], forbidden) {
        state.download_shuts(id, order[..step + 1], forbidden)
      }
    } by {
      cases order[..step + 1].has(first)
    }

    return none
  }

  hops = forbidden.route.map(hop => Hop(state, replaced, hop, forbidden.traffic))
  for step, firewall in order {
    invariant if state.shuts(forbidden) and state.download_shuts(id, [], forbidden) {
      state.download_shuts(id, order[..step], forbidden)
        and every earlier in 0..step { state.download_shuts(id, order[..earlier + 1], forbidden) }
    }

    // A step can only open what undoing it would shut.
    if not may_shut_at(hops, firewall) { continue }
    passage = passage_during(state, id, replaced, order[..step + 1], forbidden, hops) else continue

    // If it leaked all along, the batch is needed to shut it.
    if passage_during(state, id, replaced, [], forbidden, hops) is not none { return none }
    return Leak { name, is_temporary: true, after_installing: firewall, passage }
  }

  none
}

// The batch's lists are already current, so this puts the replaced ones back on the firewalls that
// are still waiting.
fn passage_during(
  state: State,
  id: Str,
  replaced: Proposed,
  installed: [Text],
  forbidden: Routed,
  hops: [Hop],
) -> Passage? {
  proved require were_replaced_by_batch(replaced, state, id)
    and are_true(hops, state, replaced, forbidden)
  claim if result is some(passage) {
    passage.is_real(forbidden, hop => state.download_list(id, installed, hop))
  }

  claim if result is none and state.shuts(forbidden) {
    state.download_shuts(id, installed, forbidden)
  }

  waiting = replaced.keys().filter(firewall => not installed.has(firewall))
  prove every hop: Text {
    list_at(state, replaced, hop, waiting.has(hop)) == state.download_list(id, installed, hop)
  }

  // state.stet proves that the current lists leak nothing.
  if not waiting.any(firewall => may_open_at(hops, firewall)) { return none }
  find_passage(state, replaced, waiting, forbidden, hops)
}

// Whether the firewall's proposed list may allow some traffic that its current one denies.
fn may_open_at(hops: [Hop], firewall: Str) -> Bool {
  hops.any(hop => hop.firewall == firewall and not hop.current.plainly_keeps(:deny, hop.proposed))
}

fn may_shut_at(hops: [Hop], firewall: Str) -> Bool {
  hops.any(hop => hop.firewall == firewall and not hop.current.plainly_keeps(:allow, hop.proposed))
}

// A firewall's list, before or after the proposed one is installed.
spec fn list_at(state: State, proposed: Proposed, firewall: Text, is_installed: Bool) -> Policy? {
  if is_installed and proposed.has(firewall) {
    proposed.get(firewall)
  } else {
    state.firewalls.row(firewall)?.policy
  }
}

// The lists are long, so they're read where they are.
inline fn read_list<T: Owned>(
  state: State,
  proposed: Proposed,
  firewall: Text,
  is_installed: Bool,
  look: fn(Policy) -> T,
) -> T {
  if is_installed and proposed.get(firewall) is some(list) { return look(list) }
  state.firewalls.read(firewall, row => look(row.policy))
    else panic("every firewall on a route is registered")
}

// What a firewall does with a forbidden connection's traffic, now and with any proposed list.
data Hop { firewall: Text, current: Filter, proposed: Filter }

spec fn Hop.is_true(self, state: State, proposed: Proposed, part: Traffic) -> Bool {
  list_at(state, proposed, @firewall, false) is some(current)
    and list_at(state, proposed, @firewall, true) is some(installed)
    and @current.agrees_with(current, part)
    and @proposed.agrees_with(installed, part)
}

spec fn are_true(hops: [Hop], state: State, proposed: Proposed, forbidden: Routed) -> Bool {
  hops.size == forbidden.route.size and every i, hop in hops {
    hop.firewall == forbidden.route[i] and hop.is_true(state, proposed, forbidden.traffic)
  }
}

fn Hop.new(state: State, proposed: Proposed, firewall: Text, part: Traffic) -> Hop {
  claim result.firewall == firewall and result.is_true(state, proposed, part)

  Hop {
    firewall,
    current: read_list(state, proposed, firewall, is_installed: false, list => Filter(list, part)),
    proposed: read_list(state, proposed, firewall, is_installed: true, list => Filter(list, part)),
  }
}

// Searches the route as it is once the `installed` firewalls have their proposed lists.
fn find_passage(
  state: State,
  proposed: Proposed,
  installed: [Text],
  forbidden: Routed,
  hops: [Hop],
) -> Passage? {
  proved require are_true(hops, state, proposed, forbidden)
  claim if result is some(passage) {
    passage.is_real(forbidden, hop => list_at(state, proposed, hop, installed.has(hop)))
  } else {
    forbidden.is_shut(hop => list_at(state, proposed, hop, installed.has(hop)))
  }

  route = hops.map(hop => if installed.has(hop.firewall) { hop.proposed } else { hop.current })
  example = try route_search.find_allowed(forbidden.traffic, route)
  allowed_by = forbidden.route.map(
    hop => read_list(state, proposed, hop, installed.has(hop), list => {
      Allowance { firewall: hop, rule: list.name_at(list.first_match(example)) }
    })
  )

  Passage { example, allowed_by }
}
