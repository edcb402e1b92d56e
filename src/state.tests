// These tests break each rule in `State.rules` on purpose. The routes never do, so nothing else
// would notice if a rule were weakened or removed.
import server/members
import ./batch { Signature, Status }
import ./samples { policy_of, ports }

fn rehearsed() -> Rehearsal {
  batch.rehearse(policy_of([(:allow, ports(23, 23))]), [:remove("r0")])
}

fn signed(by: Str) -> Signature { Signature { by, at: Moment.epoch() } }

fn anns_batch(status: Status) -> Batch {
  Batch { title: "Tidy", uploaded: signed("ann"), effects: [rehearsed().effect("ward")], status }
}

// Ann's batch "b" is open, and would change the ward's list.
fn hospital() -> State {
  var state = State {}
  state.firewalls.put("ward", Firewall { policy: rehearsed().before })
  state.batches.put("b", anns_batch(:open))
  state.rehearsals.put(("b", "ward"), rehearsed())
  state.firewalls.put("edge", Firewall { policy: policy_of([], :allow) })
  state.requirements.put("paging", Routed { traffic: ports(444, 444), route: ["edge"] })
  state
}

// Returns whether the rules let `user_id` make this edit. Olga is the owner.
fn may(user_id: Str, make_edit: fn(edit State)) -> Bool { may_in(hospital(), user_id, make_edit) }

fn may_in(before: State, user_id: Str, make_edit: fn(edit State)) -> Bool {
  role = if user_id == "olga" { owner_role } else { 0 }
  var after = copy before, tx = saved_state.fake_tx(user_id, Moment.epoch(), role)
  make_edit(edit after)
  saved_state.run_rules(before, after, edit tx)
  tx.broken_rule is none
}

fn commit(edit state: State, by: Str, list: Policy) {
  state.batches.put("b", anns_batch(:accepted(signed(by))))
  state.firewalls.put("ward", Firewall { policy: list, last_batch: "b" })
}

test "only a second administrator accepts, in their own name" {
  expect may("bo", state => commit(edit state, "bo", rehearsed().after))
  expect not may("ann", state => commit(edit state, "ann", rehearsed().after))
  expect not may("ann", state => commit(edit state, "bo", rehearsed().after))
  expect not may("bo", state => state.batches.put("forged", anns_batch(:open)))
  expect not may("ann", state => state.batches.remove("b"))
}

test "a batch is uploaded open, and its only change is one decision" {
  expect may("ann", state => state.batches.put("new", anns_batch(:open)))
  expect not may("ann", state => state.batches.put("new", anns_batch(:rejected(signed("ann")))))
  expect not may("ann", state => state.batches.put("b", Batch {
    ..anns_batch(:open),
    title: "Other",
  }))

  rejected = anns_batch(:rejected(signed("bo")))
  expect may("bo", state => state.batches.put("b", rejected))
  expect not may("ann", state => state.batches.put("b", rejected))
  expect not may("bo", state => state.batches.put("b", Batch { ..rejected, effects: [] }))

  var decided = hospital()
  decided.batches.put("b", rejected)
  expect not may_in(decided, "bo", state => state.batches.put("b", anns_batch(:open)))
  expect not may_in(decided, "bo", state => commit(edit state, "bo", rehearsed().after))
}

test "a batch's rehearsal is never altered" {
  expect not may("ann", state => state.rehearsals.put(("b", "ward"), Rehearsal {
    ..rehearsed(),
    changes: [],
  }))

  expect not may("ann", state => state.rehearsals.put(("b", "lab"), rehearsed()))
  expect not may("ann", state => state.rehearsals.remove(("b", "ward")))
}

test "a list changes only as the batch being accepted was rehearsed" {
  expect not may("bo", state => commit(edit state, "bo", policy_of([], :allow)))
  unaccepted = Firewall { policy: rehearsed().after, last_batch: "b" }
  expect not may("bo", state => state.firewalls.put("ward", unaccepted))
  expect not may("olga", state => state.firewalls.put("ward", Firewall {
    policy: rehearsed().after,
  }))

  expect not may("bo", state => {
    commit(edit state, "bo", rehearsed().after)
    state.firewalls.put("edge", Firewall { policy: rehearsed().after, last_batch: "b" })
  })
}

test "a batch isn't installed over a list that it wasn't rehearsed on" {
  var stale = hospital()
  stale.firewalls.put("ward", Firewall { policy: policy_of([(:allow, ports(22, 23))]) })
  expect not may_in(stale, "bo", state => commit(edit state, "bo", rehearsed().after))
}

test "a batch isn't installed a second time" {
  var accepted = hospital()
  accepted.batches.put("b", anns_batch(:accepted(signed("bo"))))
  expect not may_in(accepted, "bo", state => commit(edit state, "bo", rehearsed().after))
}

test "an accepted batch changes all of its firewalls" {
  expect not may("bo", state => state.batches.put("b", anns_batch(:accepted(signed("bo")))))
}

test "an ordinary administrator can't remove a required connection" {
  expect not may("bo", state => state.requirements.remove("paging"))
  expect may("olga", state => state.requirements.remove("paging"))
  narrowed = Routed { traffic: ports(1, 1), route: ["edge"] }
  expect not may("bo", state => state.requirements.put("paging", narrowed))
}

test "an ordinary administrator can't remove a firewall" {
  expect not may("bo", state => state.firewalls.remove("ward"))
  expect may("olga", state => state.firewalls.remove("ward"))
}

test "nobody gives an existing account the owner's role" {
  var tx = saved_state.fake_tx("olga", Moment.epoch(), owner_role)
  ann = members.add_account(edit tx, "ann", members.no_password(), database)
  role = each(0, owner_role, owner_role + 1)
  members.set_role(edit tx, ann.id, role, members.allowed_by_app(), database)
  saved_state.run_rules(hospital(), hospital(), edit tx)
  expect (tx.broken_rule is none) == (role == 0)
}

test "an ordinary administrator can't alter or remove a forbidden connection" {
  var before = hospital()
  before.forbidden.put("shell", Routed { traffic: ports(21, 22), route: ["ward"] })
  expect not may_in(before, "bo", state => state.forbidden.remove("shell"))
  expect may_in(before, "olga", state => state.forbidden.remove("shell"))
  narrowed = Routed { traffic: ports(22, 22), route: ["ward"] }
  expect not may_in(before, "bo", state => state.forbidden.put("shell", narrowed))
}
