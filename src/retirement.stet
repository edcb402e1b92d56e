// Retiring a firewall, which takes it off every route and removes it.
import error
import json { Json }
import ./filters { Filter }
import ./forbidden { Leak }
import ./leaks
import ./policy { Name, Policy }
import ./required
import ./routed { Route, Routed, RoutedTable }
import ./state { State }
import ./survey { Survey }

// The connections whose routes were shortened, in order of name.
pub data Shortened { required_connections: List<Text>, forbidden_connections: List<Text> }
pub Shortened is Json

pub type Outcome = retired(Shortened) | leaking(List<Leak>)

spec fn rest_of(route: [Name], firewall: Name) -> [Name] { route.filter(hop => hop != firewall) }

// It's registered, and every route has some other firewall.
spec fn can_be_taken_off(state: State, firewall: Name) -> Bool {
  state.firewalls.row(firewall) is not none and every name: Text {
    (if state.requirements.row(name) is some(row) { rest_of(row.route, firewall).size > 0 })
      and if state.forbidden.row(name) is some(row) { rest_of(row.route, firewall).size > 0 }
  }
}

// The other firewalls on each forbidden connection's route deny all of it between them.
spec fn is_sealed_without(state: State, firewall: Name) -> Bool {
  every name: Text {
    if state.forbidden.row(name) is some(row) {
      row.is_shut(hop => if hop == firewall { none } else { state.firewalls.row(hop)?.policy })
    }
  }
}

// The example is part of a forbidden connection, and gets through the rest of its route.
spec fn would_happen(leak: Leak, state: State, firewall: Name) -> Bool {
  example = leak.passage.example
  state.forbidden.row(leak.name) is some(row)
    and row.traffic.has(example)
    and every hop in row.route {
      hop == firewall
        or (state.firewalls.row(hop) is some(other) and other.policy.decide(example) == :allow)
    }
}

// Searches what retiring the firewall would need to. If it would be refused before any search,
// that's left for `retire` to say, since the request may be the retry of one that succeeded.
pub fn make_survey(take state: Frozen<State>, firewall: Name) -> Survey {
  connections = {
    list = error.found(state.firewalls.get(firewall)).policy
    _ = shortened_routes(state.requirements, firewall)
    at_risk(list, shortened_routes(state.forbidden, firewall))
  } catch _ {
    Map<Text, Routed>()
  }

  Survey(state, connections)
}

// A shorter route can't block a required connection, but it can let a forbidden one through. The
// survey only saves time, so these claims hold however old it is.
pub fn retire(edit state: State, firewall: Name, surveyed: Survey) -> Outcome {
  claim succeeds == can_be_taken_off(old state, firewall)
  claim if succeeds and (old state).is_sealed() {
    (result is :retired(_)) == is_sealed_without(old state, firewall)
  }

  claim if succeeds and result is :leaking(found) {
    not found.is_empty() and every leak in found { would_happen(leak, old state, firewall) }
  }

  // The firewall is gone, and no other firewall and no batch changes. A refusal changes nothing.
  claim if succeeds and result is :retired(_) {
    state.firewalls.row(firewall) is none
      and state.firewalls.differs_only_at((old state).firewalls, firewall)
      and identical(state.batches, (old state).batches)
      and identical(state.rehearsals, (old state).rehearsals)
  } else {
    identical(state, old state)
  }

  // Each connection keeps its name, its traffic and the rest of its route, and is named if it had
  // the firewall.
  claim if succeeds and result is :retired(shortened) {
    every name: Text {
      if (old state).requirements.row(name) is some(was) {
        state.requirements.row(name) is some(now)
          and now.traffic == was.traffic
          and now.route == rest_of(was.route, firewall)
          and shortened.required_connections.has(name) == was.route.has(firewall)
      } else {
        state.requirements.row(name) is none and not shortened.required_connections.has(name)
      }
    }
  }

  claim if succeeds and result is :retired(shortened) {
    every name: Text {
      if (old state).forbidden.row(name) is some(was) {
        state.forbidden.row(name) is some(now)
          and now.traffic == was.traffic
          and now.route == rest_of(was.route, firewall)
          and shortened.forbidden_connections.has(name) == was.route.has(firewall)
      } else {
        state.forbidden.row(name) is none and not shortened.forbidden_connections.has(name)
      }
    }
  }

  // Nobody is cut off, and nothing leaks.
  claim if (old state).is_connected() { state.is_connected() }
  claim if (old state).is_sealed() { state.is_sealed() }

  list = error.found(state.firewalls.get(firewall)).policy
  requirements = shortened_routes(state.requirements, firewall)
  forbidden = shortened_routes(state.forbidden, firewall)
  found = surveyed.leaks_now(state, at_risk(list, forbidden))
  prove if found.first() is some(leak) {
    would_happen(leak, state, firewall) and not is_sealed_without(state, firewall)
  }

  if not found.is_empty() { return :leaking(found) }

  prove every _, row in forbidden { state.shuts(row) or required.is_allowed(row.traffic, list) }
  put_all(edit state.requirements, requirements)
  put_all(edit state.forbidden, forbidden)
  state.firewalls.remove(firewall)
  :retired(Shortened {
    required_connections: requirements.keys(),
    forbidden_connections: forbidden.keys(),
  })
}

// The connections that pass through the firewall, as they'd be without it.
fn shortened_routes(saved: RoutedTable, firewall: Name) -> Map<Text, Routed> {
  claim succeeds == every name: Text {
    if saved.row(name) is some(row) { rest_of(row.route, firewall).size > 0 }
  }

  claim if succeeds {
    every name: Text {
      if saved.row(name) is some(was) and was.route.has(firewall) {
        result.get(name) is some(now)
          and now.traffic == was.traffic
          and now.route == rest_of(was.route, firewall)
      } else {
        not result.has(name)
      }
    }
  }

  var rerouted = Map<Text, Routed>()
  rows = saved.all().to_list()
  for done, (name, row) in rows {
    invariant every key, now in rerouted {
      saved.row(key) is some(was)
        and was.route.has(firewall)
        and now.traffic == was.traffic
        and now.route == rest_of(was.route, firewall)
    }

    invariant every (key, was) in rows[..done] {
      rest_of(was.route, firewall).size > 0 and if was.route.has(firewall) { rerouted.has(key) }
    }

    prove saved.row(name) == row
    if row.route.has(firewall) {
      rerouted[name] = Routed { ..row, route: without(row.route, firewall) }
    }
  }

  rerouted
}

fn without(route: Route, firewall: Name) -> Route {
  claim succeeds == (rest_of(route, firewall).size > 0)
  claim if succeeds { result == rest_of(route, firewall) }

  Route.of(route.filter(hop => hop != firewall))
    else fail error.conflict("It's the only firewall on a connection's route.", code: "on_route")
}

// Only the connections that the retiring list may deny are searched. state.stet proves that none
// leaks now, so the others are stopped by the rest of their routes.
fn at_risk(retiring: Policy, take rerouted: Map<Text, Routed>) -> Map<Text, Routed> {
  claim every name, row in result { (old rerouted).get(name) == row }
  claim every name, row in old rerouted {
    result.get(name) == row or required.is_allowed(row.traffic, retiring)
  }

  rerouted.retain((_, row) => Filter(retiring, row.traffic).may_deny())
  rerouted
}

fn put_all(edit saved: RoutedTable, rows: Map<Text, Routed>) {
  claim every name: Text {
    saved.row(name) == (rows.get(name) else (old saved).row(name))
  }

  for name, row in rows { saved.put(name, row) }
}
