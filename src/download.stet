// The lists that an accepted batch hands out for installation.
import error
import json { Json }
import server/http
import ./download_leaks
import ./forbidden { Leak }
import ./policy { Lists }
import ./state { State }
import ./wire { ListJson }

// `superseded` is always empty, and is there for the clients that read it.
pub data Download { batch: Text, firewalls: List<ListJson>, superseded: List<Text> }
pub Download is Json

pub type Outcome = whole(Download) | superseded(List<Text>) | leaking(List<Leak>)

// The list is the batch's rehearsed one, and is still its firewall's current one.
spec fn is_current(sent: ListJson, state: State, id: Str) -> Bool {
  state.rehearsals.row((id, sent.name)) is some(rehearsal)
    and sent.stands_for(rehearsal.after)
    and state.firewalls.row(sent.name)?.policy == rehearsal.after
}

spec fn is_superseded(name: Str, state: State, id: Str) -> Bool {
  state.rehearsals.row((id, name)) is some(rehearsal)
    and state.firewalls.row(name)?.policy != rehearsal.after
}

spec fn Download.has(self, name: Str) -> Bool {
  any sent in @firewalls { sent.name == name }
}

// Only a firewall's current list is known to allow today's required connections, and part of a
// batch doesn't do what was rehearsed. So if one list has been replaced, none is handed out. Its
// steps are checked again too, since a route or a forbidden connection may have changed.
pub fn prepare(state: State, id: Str) -> Outcome {
  claim succeeds == (state.batches.row(id)?.status is some(:accepted(_)))

  // Whoever installs what they're handed has installed the whole batch.
  claim if succeeds and result is :whole(lists) {
    lists.batch == id
      and lists.superseded.is_empty()
      and (every sent in lists.firewalls { is_current(sent, state, id) })
      and every name: Text {
        lists.has(name) == (state.rehearsals.row((id, name)) is not none)
      }
  }

  // The lists come in the batch's order of installation.
  claim if succeeds and result is :whole(lists) and state.batches.row(id) is some(saved) {
    lists.follows(saved.install_order())
  }

  // Whoever installs them in that order opens no forbidden connection, even for a moment.
  claim if succeeds and result is :whole(_) and state.batches.row(id) is some(saved) {
    if state.is_sealed() { state.download_opens_nothing(id, saved.install_order()) }
  }

  claim if succeeds and result is :superseded(names) {
    not names.is_empty() and every name: Text { names.has(name) == is_superseded(name, state, id) }
  }

  // It's refused for leaking only if it isn't superseded, and with just the leaks that it opens.
  claim if succeeds and result is :leaking(found) and state.batches.row(id) is some(saved) {
    not found.is_empty()
      and (every name: Text { not is_superseded(name, state, id) })
      and download_leaks.are_opened(found, state, id, saved.install_order())
      and if state.is_sealed() {
        download_leaks.name_all_opened(found, state, id, saved.install_order())
      }
  }

  wanted = error.found(state.batches.get(id))
  if wanted.status is not :accepted(_) {
    fail error.conflict("The batch hasn't been accepted.", code: "not_accepted")
  }

  var lists = Download { batch: id, firewalls: [], superseded: [] }, superseded = List<Text>()
  var replaced = Lists()
  for row in state.rehearsals.all().under(id) {
    invariant every sent in lists.firewalls { is_current(sent, state, id) }
    invariant every name in superseded { is_superseded(name, state, id) }
    invariant every name: Text {
      if state.rehearsals.row((id, name)) is not none {
        lists.has(name) or superseded.has(name) or _rest.rows_left().has((id, name))
      }
    }

    invariant every name: Text {
      replaced.get(name)
        == if lists.has(name) { state.rehearsals.row((id, name))?.before } else { none }
    }

    (name, rehearsal) = (row.key().1, row.value())
    if state.firewalls.get(name)?.policy == rehearsal.after {
      lists.firewalls.push(ListJson(name, rehearsal.after))
      replaced[name] = rehearsal.before
    } else {
      superseded.push(name)
    }
  }

  if not superseded.is_empty() { return :superseded(superseded) }
  found = download_leaks.find(state, id, replaced, wanted.install_order())
  if not found.is_empty() { return :leaking(found) }
  :whole(lists.in_order(wanted.install_order()))
}

fn Download.in_order(take self, order: [Text]) -> Download {
  claim result.batch == @batch and result.superseded == @superseded and result.follows(order)
  claim every sent in result.firewalls { @firewalls.has(sent) }
  claim every name: Text { result.has(name) == @has(name) }

  @firewalls.sort_by(sent => step_of(sent.name, order))
  self
}

spec fn Download.follows(self, order: [Text]) -> Bool {
  @firewalls.map(sent => order.find(sent.name) else order.size).is_sorted()
}

fn step_of(name: Text, order: [Text]) -> Size {
  order.find(name) else panic("a batch's order has all of its firewalls")
}

// The usual form of an error, with the firewalls' names added.
data SupersededError is Json { error: Text, message: Text, superseded: List<Text> }

pub fn Outcome.to_response(self) -> http.Response {
  match self {
    :whole(lists) => http.json_of(200, lists).as_attachment("firewall-lists.json")
    :superseded(names) => {
      message = "Some of its lists aren't current. GET /firewalls/:name gives each current list."
      refusal = SupersededError { error: "superseded", message, superseded: names }
      http.json(409, json.encode(refusal))
    }
    :leaking(found) => wire.refuse_as_leaking(found)
  }
}
