// Retiring a firewall, which takes it off every route and removes it.
import error
import json { Json }
import ./filters { Filter }
import ./forbidden { Forbidden, Leak }
import ./leaks
import ./policy { Policy }
import ./required { Requirement, Route }
import ./state { State }

// The connections whose routes were shortened, in order of name.
pub data Shortened { required_connections: List<Text>, forbidden_connections: List<Text> }
pub Shortened is Json

pub type Outcome = retired(Shortened) | leaking(List<Leak>)

// A shorter route can't block a required connection, but it can let a forbidden one through.
pub fn retire(edit state: State, firewall: Str) -> Outcome {
  list = error.found(state.firewalls.get(firewall)).policy
  requirements = rerouted_requirements(state, firewall)
  forbidden = rerouted_forbidden(state, firewall)
  found = leaks_without(state, list, forbidden)
  if not found.is_empty() { return :leaking(found) }

  for name, row in requirements { state.requirements.put(name, row) }
  for name, row in forbidden { state.forbidden.put(name, row) }
  state.firewalls.remove(firewall)
  :retired(Shortened {
    required_connections: requirements.keys(),
    forbidden_connections: forbidden.keys(),
  })
}

// The required connections that pass through the firewall, as they'd be without it.
fn rerouted_requirements(state: State, firewall: Str) -> Map<Text, Requirement> {
  var rerouted = Map<Text, Requirement>()
  for (name, row) in state.requirements.all().to_list() {
    if row.route.has(firewall) {
      rerouted[name] = Requirement { ..row, route: without(row.route, firewall) }
    }
  }

  rerouted
}

fn rerouted_forbidden(state: State, firewall: Str) -> Map<Text, Forbidden> {
  var rerouted = Map<Text, Forbidden>()
  for (name, row) in state.forbidden.all().to_list() {
    if row.route.has(firewall) {
      rerouted[name] = Forbidden { ..row, route: without(row.route, firewall) }
    }
  }

  rerouted
}

fn without(route: Route, firewall: Str) -> Route {
  Route.of(route.filter(hop => hop != firewall))
    else fail error.conflict("It's the only firewall on a connection's route.", code: "on_route")
}

// Only the connections that the retiring list may deny are searched. state.stet proves that none
// leaks now, so the others are stopped by the rest of their routes.
fn leaks_without(state: State, retiring: Policy, rerouted: Map<Text, Forbidden>) -> List<Leak> {
  var found = List<Leak>()
  for name, row in rerouted {
    if not Filter(retiring, row.traffic).may_deny() { continue }
    if leaks.on_current_lists(state, name, row) is some(leak) { found.push(leak) }
  }

  found
}
