// Looks for leaks of forbidden connections.
import ./checks { Proposed }
import ./filters { Filter }
import ./forbidden { Allowance, Forbidden, Leak, Passage }
import ./policy { Policy }
import ./state { State }
import ./traffic { Connection, Traffic }

pub fn on_current_lists(state: State, name: Str, forbidden: Forbidden) -> Leak? {
  claim (result is none) == state.shuts(forbidden)
  claim if result is some(leak) {
    leak.name == name
      and not leak.is_temporary
      and leak.after_installing is none
      and leak.passage.is_real(forbidden, hop => state.firewalls.row(hop)?.policy)
  }

  hops = forbidden.route.map(hop => Hop(state, Proposed(), hop, forbidden.traffic))
  passage = try find_passage(state, Proposed(), [], forbidden, hops)
  Leak { name, is_temporary: false, after_installing: none, passage }
}

// A firewall's list, before or after the proposed one is installed.
spec fn list_at(state: State, proposed: Proposed, firewall: Text, is_installed: Bool) -> Policy? {
  if is_installed and proposed.has(firewall) {
    proposed.get(firewall)
  } else {
    state.firewalls.row(firewall)?.policy
  }
}

// The lists are long, so they're read where they are.
inline fn read_list<T: Owned>(
  state: State,
  proposed: Proposed,
  firewall: Text,
  is_installed: Bool,
  look: fn(Policy) -> T,
) -> T {
  if is_installed and proposed.get(firewall) is some(list) { return look(list) }
  state.firewalls.read(firewall, row => look(row.policy))
    else panic("every firewall on a route is registered")
}

// What a firewall does with a forbidden connection's traffic, before and after it's installed.
data Hop { firewall: Text, before: Filter, after: Filter }

spec fn Hop.is_true(self, state: State, proposed: Proposed, part: Traffic) -> Bool {
  list_at(state, proposed, @firewall, false) is some(current)
    and list_at(state, proposed, @firewall, true) is some(installed)
    and @before.agrees_with(current, part)
    and @after.agrees_with(installed, part)
}

spec fn are_true(hops: [Hop], state: State, proposed: Proposed, forbidden: Forbidden) -> Bool {
  hops.size == forbidden.route.size and every i, hop in hops {
    hop.firewall == forbidden.route[i] and hop.is_true(state, proposed, forbidden.traffic)
  }
}

fn Hop.new(state: State, proposed: Proposed, firewall: Text, part: Traffic) -> Hop {
  claim result.firewall == firewall and result.is_true(state, proposed, part)

  Hop {
    firewall,
    before: read_list(state, proposed, firewall, is_installed: false, list => Filter(list, part)),
    after: read_list(state, proposed, firewall, is_installed: true, list => Filter(list, part)),
  }
}

// Searches the route as it is once the `installed` firewalls have their proposed lists.
fn find_passage(
  state: State,
  proposed: Proposed,
  installed: [Text],
  forbidden: Forbidden,
  hops: [Hop],
) -> Passage? {
  proved require are_true(hops, state, proposed, forbidden)
  claim if result is some(passage) {
    passage.is_real(forbidden, hop => list_at(state, proposed, hop, installed.has(hop)))
  } else {
    forbidden.is_shut(hop => list_at(state, proposed, hop, installed.has(hop)))
  }

  route = hops.map(hop => if installed.has(hop.firewall) { hop.after } else { hop.before })
  example = try filters.find_allowed(forbidden.traffic, route)
  allowed_by = forbidden.route.map(
    hop => read_list(state, proposed, hop, installed.has(hop), list => {
      Allowance { firewall: hop, rule: list.name_at(list.first_match(example)) }
    })
  )

  Passage { example, allowed_by }
}
