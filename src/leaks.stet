// Looks for leaks of forbidden connections. acceptance_leaks.stet and download_leaks.stet do that
// for the steps of a batch.
import ./forbidden { Leak }
import ./installation { current_lists, Installation }
import ./routed { Routed }
import ./state { State }

pub fn on_current_lists(state: State, name: Str, forbidden: Routed) -> Leak? {
  claim (result is none) == state.shuts(forbidden)
  claim if result is some(leak) {
    leak.name == name
      and not leak.is_temporary
      and leak.after_installing is none
      and leak.passage.is_real(forbidden, hop => state.firewalls.row(hop)?.policy)
  }

  unchanged = Installation { before: current_lists, after: current_lists }
  passage = try unchanged.find_passage(state, [], forbidden, unchanged.hops(state, forbidden))
  Leak { name, is_temporary: false, after_installing: none, passage }
}

// Searches each forbidden connection, and returns the leaks in order of name.
pub inline fn collect(state: State, search: fn(Text, Routed) -> Leak?) -> List<Leak> {
  // With a single `filter_map`, callers couldn't prove that no leak is missed.
  answers = state.forbidden.all().to_list().map(((name, forbidden)) => search(name, forbidden))
  answers.filter_map(answer => answer)
}
