// Searches a forbidden connection's route, as its firewalls are given new lists one at a time.
import ./filters { Filter }
import ./forbidden { Allowance, Passage }
import ./policy { Lists, Policy }
import ./route_search
import ./routed { Routed }
import ./state { State }
import ./traffic { Traffic }

// The lists that firewalls have before and after they're installed. Where either leaves a firewall
// out, it has its current list.
pub data Installation { before: read Lists, after: read Lists }

// This leaves every firewall out.
pub const current_lists = Lists()

pub spec fn Installation.list_of(
  self,
  state: State,
  firewall: Text,
  is_installed: Bool,
) -> Policy? {
  given = if is_installed { @after.get(firewall) } else { @before.get(firewall) }
  given else state.firewalls.row(firewall)?.policy
}

// The lists are long, so they're read where they are.
inline fn Installation.read_list<T: Owned>(
  self,
  state: State,
  firewall: Text,
  is_installed: Bool,
  look: fn(Policy) -> T,
) -> T {
  if is_installed and @after.get(firewall) is some(list) { return look(list) }
  if not is_installed and @before.get(firewall) is some(list) { return look(list) }
  state.firewalls.read(firewall, row => look(row.policy))
    else panic("every firewall on a route is registered")
}

// What a firewall does with a forbidden connection's traffic, before and after it's installed.
pub data Hop { firewall: Text, before: Filter, after: Filter }

spec fn Installation.has_hop(self, state: State, part: Traffic, hop: Hop) -> Bool {
  @list_of(state, hop.firewall, is_installed: false) is some(before)
    and @list_of(state, hop.firewall, is_installed: true) is some(after)
    and hop.before.agrees_with(before, part)
    and hop.after.agrees_with(after, part)
}

pub spec fn Installation.has_hops(self, state: State, forbidden: Routed, hops: [Hop]) -> Bool {
  hops.size == forbidden.route.size and every i, hop in hops {
    hop.firewall == forbidden.route[i] and @has_hop(state, forbidden.traffic, hop)
  }
}

// Callers work these out once for all the steps that they search.
pub fn Installation.hops(self, state: State, forbidden: Routed) -> List<Hop> {
  claim @has_hops(state, forbidden, result)

  forbidden.route.map(firewall => @hop_at(state, firewall, forbidden.traffic))
}

fn Installation.hop_at(self, state: State, firewall: Text, part: Traffic) -> Hop {
  claim result.firewall == firewall and @has_hop(state, part, result)

  Hop {
    firewall,
    before: @read_list(state, firewall, is_installed: false, list => Filter(list, part)),
    after: @read_list(state, firewall, is_installed: true, list => Filter(list, part)),
  }
}

// Whether installing the firewall may allow some traffic that it denied before.
pub fn may_open_at(hops: [Hop], firewall: Str) -> Bool {
  hops.any(hop => hop.firewall == firewall and not hop.before.plainly_keeps(:deny, hop.after))
}

// Whether installing the firewall may deny some traffic that it allowed before.
pub fn may_shut_at(hops: [Hop], firewall: Str) -> Bool {
  hops.any(hop => hop.firewall == firewall and not hop.before.plainly_keeps(:allow, hop.after))
}

// Searches the route as it is once just these firewalls have been installed.
pub fn Installation.find_passage(
  self,
  state: State,
  installed: [Text],
  forbidden: Routed,
  hops: [Hop],
) -> Passage? {
  proved require @has_hops(state, forbidden, hops)
  claim if result is some(passage) {
    passage.is_real(forbidden, hop => @list_of(state, hop, installed.has(hop)))
  } else {
    forbidden.is_shut(hop => @list_of(state, hop, installed.has(hop)))
  }

  route = hops.map(hop => if installed.has(hop.firewall) { hop.after } else { hop.before })
  example = try route_search.find_allowed(forbidden.traffic, route)
  allowed_by = forbidden.route.map(hop => @read_list(state, hop, installed.has(hop), list => {
    Allowance { firewall: hop, rule: list.name_at(list.first_match(example)) }
  }))

  Passage { example, allowed_by }
}
