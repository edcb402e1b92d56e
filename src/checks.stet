// Checks required connections through each firewall on their routes.
import ./policy { Policy }
import ./required { Blockage, Requirement }
import ./state { State }

// Lists to try in place of the current ones, by the firewall's name.
pub type Proposed = Map<Text, Policy>

pub spec fn would_pass(state: State, proposed: Proposed, requirement: Requirement) -> Bool {
  every hop in requirement.route { would_pass_hop(state, proposed, requirement, hop) }
}

spec fn would_pass_hop(
  state: State,
  proposed: Proposed,
  requirement: Requirement,
  hop: Text,
) -> Bool {
  if proposed.get(hop) is some(list) { return required.is_allowed(requirement.traffic, list) }
  state.firewalls.row(hop) is some(firewall)
    and required.is_allowed(requirement.traffic, firewall.policy)
}

// Returns a blockage for each firewall on the route that denies any of the traffic.
pub fn route_blockages(
  state: State,
  proposed: Proposed,
  name: Str,
  requirement: Requirement,
) -> List<Blockage> {
  claim result.is_empty() == would_pass(state, proposed, requirement)

  var found = List<Blockage>()
  for hop in requirement.route {
    blockage = if proposed.get(hop) is some(list) {
      requirement.blockage(name, hop, list)
    } else {
      state.firewalls.read(hop, firewall => requirement.blockage(name, hop, firewall.policy))
        else panic("every firewall on a route is registered")
    }

    if blockage is some(blocked) { found.push(blocked) }
  }

  found
}

pub fn all_blockages(state: State, proposed: Proposed) -> List<Blockage> {
  claim result.is_empty() == every name: Text {
    if state.requirements.row(name) is some(requirement) {
      would_pass(state, proposed, requirement)
    }
  }

  var found = List<Blockage>()
  requirements = state.requirements.all().to_list()
  for done, (name, requirement) in requirements {
    invariant found.is_empty()
      == every i in 0..done { would_pass(state, proposed, requirements[i].1) }

    found.append(route_blockages(state, proposed, name, requirement))
  }

  found
}

// What accepting a batch would do now. A firewall is stale if its list is no longer the one that
// the batch was rehearsed on.
pub data Review { proposed: Proposed, stale_firewalls: List<Text>, blockages: List<Blockage> }

pub fn review(state: State, id: Str) -> Review {
  var proposed = Proposed(), stale_firewalls = List<Text>()
  for ((_, name), rehearsal) in state.rehearsals.all().under(id).to_list() {
    if state.firewalls.get(name)?.policy != rehearsal.before { stale_firewalls.push(name) }
    proposed[name] = rehearsal.after
  }

  Review { blockages: all_blockages(state, proposed), proposed, stale_firewalls }
}
