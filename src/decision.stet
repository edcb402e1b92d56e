// Accepting a batch, which commits its lists, or rejecting it.
import error
import server/saved_state { Tx }
import ./batch { Batch, Signature }
import ./checks { Proposed }
import ./required { Blockage }
import ./state { Firewall, State }

pub type Outcome = committed(Batch) | blocked(List<Blockage>)

// Everything is checked here, in the change that commits, since a list or a required connection may
// have changed since the second administrator looked.
pub fn accept(edit state: State, tx: Tx, id: Str) -> Outcome {
  pending = open_batch(state, id)
  if pending.uploaded.by == tx.user_id {
    fail error.forbidden("Another administrator has to accept your batch.", code: "own_batch")
  }

  if tx.members.get(pending.uploaded.by)?.disabled != false {
    fail error.conflict("Its author's account is disabled.", code: "author_disabled")
  }

  review = checks.review(state, id)
  if not review.stale_firewalls.is_empty() {
    fail error.conflict(
      "A list has changed since the rehearsal. Upload the batch again.",
      code: "stale",
    )
  }

  if not review.blockages.is_empty() { return :blocked(review.blockages) }

  accepted = Batch { ..pending, status: :accepted(Signature { by: tx.user_id, at: tx.now }) }
  install(edit state, id, review.proposed)
  state.batches.put(id, accepted)
  :committed(accepted)
}

fn install(edit state: State, id: Str, proposed: Proposed) {
  for name, policy in proposed {
    state.firewalls.put(name, Firewall { policy, last_batch: id })
  }
}

// Any administrator may, so this is also how its author withdraws it.
pub fn reject(edit state: State, tx: Tx, id: Str) -> Batch {
  signature = Signature { by: tx.user_id, at: tx.now }
  rejected = Batch { ..open_batch(state, id), status: :rejected(signature) }
  state.batches.put(id, rejected)
  rejected
}

pub fn open_batch(state: State, id: Str) -> Batch {
  found = error.found(state.batches.get(id))
  if found.status is not :open {
    fail error.conflict("The batch has already been accepted or rejected.", code: "not_open")
  }

  found
}
