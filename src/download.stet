// The lists that an accepted batch hands out for installation.
import error
import json { Json }
import ./state { State }
import ./wire { ListJson }

pub data Download { batch: Text, firewalls: List<ListJson>, superseded: List<Text> }
pub Download is Json

// The list is the batch's rehearsed one, and is still its firewall's current one.
spec fn is_current(sent: ListJson, state: State, id: Str) -> Bool {
  state.rehearsals.row((id, sent.name)) is some(rehearsal)
    and sent.stands_for(rehearsal.after)
    and state.firewalls.row(sent.name)?.policy == rehearsal.after
}

spec fn is_superseded(name: Str, state: State, id: Str) -> Bool {
  state.rehearsals.row((id, name)) is some(rehearsal)
    and state.firewalls.row(name)?.policy != rehearsal.after
}

spec fn Download.mentions(self, name: Str) -> Bool {
  (any sent in @firewalls { sent.name == name }) or any other in @superseded { other == name }
}

// Only a firewall's current list is known to allow today's required connections. So a list that
// has been replaced since is named in `superseded`, and isn't handed out for installation.
pub fn Download.new(state: State, id: Str) -> Download {
  claim succeeds == (state.batches.row(id)?.status is some(:accepted(_)))
  claim if succeeds {
    result.batch == id
      and (every sent in result.firewalls { is_current(sent, state, id) })
      and (every name in result.superseded { is_superseded(name, state, id) })
      and every name: Text {
        result.mentions(name) == (state.rehearsals.row((id, name)) is not none)
      }
  }

  // Whoever installs what they're handed has installed the whole batch.
  claim if succeeds and not result.firewalls.is_empty() {
    every name: Text {
      if state.rehearsals.row((id, name)) is not none {
        any sent in result.firewalls { sent.name == name }
      }
    }
  }

  if error.found(state.batches.get(id)).status is not :accepted(_) {
    fail error.conflict("The batch hasn't been accepted.", code: "not_accepted")
  }

  var lists = Download { batch: id, firewalls: [], superseded: [] }
  for row in state.rehearsals.all().under(id) {
    invariant every name: Text {
      if state.rehearsals.row((id, name)) is not none {
        lists.mentions(name) or _rest.rows_left().has((id, name))
      }
    }

    (name, accepted) = (row.key().1, row.value().after)
    if state.firewalls.get(name)?.policy == accepted {
      lists.firewalls.push(ListJson(name, accepted))
    } else {
      lists.superseded.push(name)
    }
  }

  lists
}
