// These tests break each rule in `State.rules` on purpose. The routes never do, so nothing else
// would notice if a rule were weakened or removed.
import ./batch { Signature, Status }
import ./samples { policy_of, ports }

fn rehearsed() -> Rehearsal {
  batch.rehearse(policy_of([(:allow, ports(23, 23))]), [:remove("r0")])
}

fn signed(by: Str) -> Signature { Signature { by, at: Moment.epoch() } }

fn anns_batch(status: Status) -> Batch {
  Batch { title: "Tidy", uploaded: signed("ann"), effects: [rehearsed().effect("ward")], status }
}

// Returns whether the rules let `user_id` make this edit, while Ann's batch "b" is open.
fn may(user_id: Str, make_edit: fn(edit State)) -> Bool {
  var before = State {}
  before.firewalls.put("ward", Firewall { policy: rehearsed().before })
  before.batches.put("b", anns_batch(:open))
  before.rehearsals.put(("b", "ward"), rehearsed())
  before.firewalls.put("edge", Firewall { policy: policy_of([], :allow) })
  before.requirements.put("paging", Requirement { traffic: ports(444, 444), route: ["edge"] })
  var after = copy before, tx = saved_state.fake_tx(user_id, Moment.epoch())
  make_edit(edit after)
  saved_state.run_rules(before, after, edit tx)
  tx.broken_rule is none
}

fn commit(edit state: State, by: Str, list: Policy) {
  state.batches.put("b", anns_batch(:accepted(signed(by))))
  state.firewalls.put("ward", Firewall { policy: list, last_batch: "b" })
}

test "only a second administrator accepts, in their own name" {
  expect may("bo", state => commit(edit state, "bo", rehearsed().after))
  expect not may("ann", state => commit(edit state, "ann", rehearsed().after))
  expect not may("ann", state => commit(edit state, "bo", rehearsed().after))
  expect not may("bo", state => state.batches.put("forged", anns_batch(:open)))
  expect not may("ann", state => state.batches.remove("b"))
}

test "a batch's rehearsal is never altered" {
  expect not may("ann", state => state.rehearsals.put(("b", "ward"), Rehearsal {
    ..rehearsed(),
    changes: [],
  }))

  expect not may("ann", state => state.rehearsals.put(("b", "lab"), rehearsed()))
  expect not may("ann", state => state.rehearsals.remove(("b", "ward")))
}

test "a list changes only as the batch being accepted was rehearsed" {
  expect not may("bo", state => commit(edit state, "bo", policy_of([], :allow)))
  unaccepted = Firewall { policy: rehearsed().after, last_batch: "b" }
  expect not may("bo", state => state.firewalls.put("ward", unaccepted))
}

test "an accepted batch changes all of its firewalls" {
  expect not may("bo", state => state.batches.put("b", anns_batch(:accepted(signed("bo")))))
}

test "an ordinary administrator can't remove a required connection" {
  expect not may("bo", state => state.requirements.remove("paging"))
}
