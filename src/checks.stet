// Checks required connections through each firewall on their routes.
import ./filters { Filter }
import ./policy { Lists, Policy }
import ./required { Blockage }
import ./routed { Routed }
import ./state { State }
import ./traffic { Traffic }

pub spec fn would_pass(state: State, proposed: Lists, requirement: Routed) -> Bool {
  every hop in requirement.route { would_pass_hop(state, proposed, requirement, hop) }
}

spec fn would_pass_hop(state: State, proposed: Lists, requirement: Routed, hop: Text) -> Bool {
  proposed_or_current(state, proposed, hop) is some(list)
    and required.is_allowed(requirement.traffic, list)
}

spec fn proposed_or_current(state: State, proposed: Lists, hop: Text) -> Policy? {
  proposed.get(hop) else state.firewalls.row(hop)?.policy
}

// The blockage is at a firewall on the route, and is true of the list that it would have.
spec fn is_on_route(
  blockage: Blockage,
  state: State,
  proposed: Lists,
  requirement: Routed,
) -> Bool {
  (any hop in requirement.route { hop == blockage.firewall })
    and proposed_or_current(state, proposed, blockage.firewall) is some(list)
    and blockage.is_real(requirement.traffic, list)
}

// There's a blockage for each firewall on the route that would deny any of the traffic.
spec fn name_every_hop(
  blockages: [Blockage],
  state: State,
  proposed: Lists,
  name: Str,
  requirement: Routed,
) -> Bool {
  every hop in requirement.route {
    would_pass_hop(state, proposed, requirement, hop)
      or any blockage in blockages { blockage.requirement == name and blockage.firewall == hop }
  }
}

spec fn are_real(blockages: [Blockage], state: State, proposed: Lists) -> Bool {
  every blockage in blockages {
    state.requirements.row(blockage.requirement) is some(requirement)
      and is_on_route(blockage, state, proposed, requirement)
  }
}

// Each blockage is real, and none is missed.
pub spec fn are_exact(blockages: [Blockage], state: State, proposed: Lists) -> Bool {
  are_real(blockages, state, proposed) and every name: Text {
    if state.requirements.row(name) is some(requirement) {
      name_every_hop(blockages, state, proposed, name, requirement)
    }
  }
}

// Returns a blockage for each firewall on the route that denies any of the traffic now.
pub fn route_blockages(state: State, name: Str, requirement: Routed) -> List<Blockage> {
  claim result.is_empty() == state.lets_through(requirement)
  claim name_every_hop(result, state, Lists(), name, requirement)
  claim every blockage in result {
    blockage.requirement == name and is_on_route(blockage, state, Lists(), requirement)
  }

  var found = List<Blockage>()
  for hop in requirement.route {
    blockage = state.firewalls.read(
      hop,
      firewall => required.find_blockage(requirement, name, hop, firewall.policy),
    ) else panic("every firewall on a route is registered")
    if blockage is some(blocked) { found.push(blocked) }
  }

  found
}

// Returns a blockage for each proposed list on the route that denies any of the traffic.
fn proposed_blockages(
  state: State,
  proposed: Lists,
  name: Str,
  requirement: Routed,
) -> List<Blockage> {
  claim if state.lets_through(requirement) {
    every hop in requirement.route {
      if proposed.get(hop) is some(list) and not required.is_allowed(requirement.traffic, list) {
        any blockage in result { blockage.requirement == name and blockage.firewall == hop }
      }
    }
  }

  claim every blockage in result {
    blockage.requirement == name
      and (any hop in requirement.route { hop == blockage.firewall })
      and proposed.get(blockage.firewall) is some(list)
      and blockage.is_real(requirement.traffic, list)
  }

  var found = List<Blockage>()
  for hop in requirement.route {
    list = proposed.get(hop) else continue
    if stays_open(state, hop, list, requirement.traffic) { continue }
    if required.find_blockage(requirement, name, hop, list) is some(blocked) { found.push(blocked) }
  }

  found
}

// Whether the list plainly allows as much of the traffic as the firewall does now.
fn stays_open(state: State, firewall: Text, list: Policy, needed: Traffic) -> Bool {
  claim if result and state.firewalls.row(firewall) is some(current) {
    if required.is_allowed(needed, current.policy) { required.is_allowed(needed, list) }
  }

  now = state.firewalls.read(firewall, row => Filter(row.policy, needed))
    else panic("every firewall on a route is registered")
  now.plainly_keeps(:allow, Filter(list, needed))
}

// Only the proposed lists that may deny more are searched, since state.stet proves that the current
// ones block nothing.
fn all_blockages(state: State, proposed: Lists) -> List<Blockage> {
  claim are_real(result, state, proposed)
  claim if state.is_connected() { are_exact(result, state, proposed) }

  var found = List<Blockage>()
  requirements = state.requirements.all().to_list()
  for done, (name, requirement) in requirements {
    invariant if state.is_connected() {
      every i in 0..done {
        name_every_hop(found, state, proposed, requirements[i].0, requirements[i].1)
      }
    }

    found.append(proposed_blockages(state, proposed, name, requirement))
  }

  found
}

// The firewall no longer has the list that the batch was rehearsed on.
pub spec fn is_stale(state: State, id: Str, name: Str) -> Bool {
  state.rehearsals.row((id, name)) is some(rehearsal)
    and state.firewalls.row(name)?.policy != rehearsal.before
}

// What accepting a batch would do now.
pub data Review { proposed: Lists, stale_firewalls: List<Text>, blockages: List<Blockage> }

pub fn review(state: State, id: Str) -> Review {
  claim every name: Text {
    result.proposed.get(name) == state.rehearsals.row((id, name))?.after
  }

  claim every name: Text {
    result.stale_firewalls.has(name) == is_stale(state, id, name)
  }

  claim are_real(result.blockages, state, result.proposed)
  claim if state.is_connected() { are_exact(result.blockages, state, result.proposed) }

  // The work depends on the batch's own firewalls, so a slow list elsewhere can't hold it up.
  claim before required.find_blockage(_, _, firewall, _) {
    state.rehearsals.row((id, firewall)) is not none
  }

  var proposed = Lists(), stale_firewalls = List<Text>()
  rows = state.rehearsals.all().under(id).to_list()
  prove every row in rows {
    row.0.0 == id and state.rehearsals.row((id, row.0.1)) == row.1
  }

  prove every key: Text {
    if state.rehearsals.row((id, key)) is not none {
      any row in rows { row.0.1 == key }
    }
  }

  for done, ((_, name), rehearsal) in rows {
    invariant every key, list in proposed { state.rehearsals.row((id, key))?.after == list }
    invariant every key in stale_firewalls { is_stale(state, id, key) }
    invariant every ((_, key), _) in rows[..done] {
      proposed.has(key) and stale_firewalls.has(key) == is_stale(state, id, key)
    }

    if state.firewalls.get(name)?.policy != rehearsal.before { stale_firewalls.push(name) }
    proposed[name] = rehearsal.after
  }

  Review { blockages: all_blockages(state, proposed), proposed, stale_firewalls }
}
