// The searches that a retirement needs, made before its write. They can take minutes, and the store
// drops a write that goes on so long, even if no caller is waiting for it.
import ./forbidden { Leak }
import ./leaks
import ./routed { Routed }
import ./state { State }

data Finding { searched: Routed, leak: Leak? }

// The connection is shut on the current lists, or else this is a real leak of it.
pub spec fn is_answer(leak: Leak?, state: State, name: Str, forbidden: Routed) -> Bool {
  found = leak else return state.shuts(forbidden)
  found.name == name and found.passage.is_real(forbidden, hop => state.firewalls.row(hop)?.policy)
}

pub type Survey { seen: Frozen<State>, findings: Map<Text, Finding> }
  claim every name, finding in @findings { is_answer(finding.leak, @seen, name, finding.searched) }

pub fn Survey.new(take seen: Frozen<State>, connections: Map<Text, Routed>) -> Survey {
  var findings = Map<Text, Finding>()
  for name, searched in connections {
    findings[name] = Finding { leak: leaks.on_current_lists(seen, name, searched), searched }
  }

  Survey { seen, findings }
}

// Returns the connections' leaks on the current lists. One is searched again only if it, or a list
// on its route, has changed since the survey.
pub fn Survey.leaks_now(self, state: State, connections: Map<Text, Routed>) -> List<Leak> {
  claim every leak in result {
    connections.get(leak.name) is some(row) and is_answer(leak, state, leak.name, row)
  }

  claim every name, row in connections {
    state.shuts(row) or any leak in result { leak.name == name }
  }

  unchanged = Set.of(state.firewalls.all().keys().filter(hop => has_same_list(@seen, state, hop)))
  var found = List<Leak>()
  for name, row in connections {
    answer = if @findings.get(name) is some(finding)
        and finding.searched == row
        and row.route.all(hop => unchanged.has(hop)) {
      prove every hop in row.route {
        @seen.firewalls.row(hop)?.policy == state.firewalls.row(hop)?.policy
      }

      prove is_answer(finding.leak, @seen, name, row)
      finding.leak
    } else {
      leaks.on_current_lists(state, name, row)
    }

    prove is_answer(answer, state, name, row)
    if answer is some(leak) { found.push(leak) }
  }

  found
}

fn has_same_list(seen: State, state: State, firewall: Text) -> Bool {
  claim if result {
    seen.firewalls.row(firewall)?.policy == state.firewalls.row(firewall)?.policy
  }

  was = seen.firewalls.get(firewall) else return false
  state.firewalls.read(firewall, now => now.policy == was.policy) == true
}
