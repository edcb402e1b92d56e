// Accepting a batch, which commits its lists, or rejecting it.
import error
import server/saved_state { Tx }
import ./acceptance_leaks
import ./batch { Batch, Signature }
import ./checks
import ./forbidden { Leak }
import ./policy { Lists, Policy }
import ./required { Blockage }
import ./state { Firewall, State }

pub type Outcome = committed(Batch) | blocked(List<Blockage>) | leaking(List<Leak>)

// The batch is open, and is by another administrator, whose account isn't disabled. None of its
// lists has changed since the rehearsal.
spec fn may_accept(state: State, tx: Tx, id: Str) -> Bool {
  state.batches.row(id) is some(pending)
    and pending.status is :open
    and pending.uploaded.by != tx.user_id
    and tx.members.get(pending.uploaded.by)?.disabled == false
    and every name: Text { not checks.is_stale(state, id, name) }
}

// The list that a firewall would have with the batch installed.
spec fn list_once_accepted(state: State, id: Str, name: Str) -> Policy? {
  state.rehearsals.row((id, name))?.after else state.firewalls.row(name)?.policy
}

spec fn blocks_nothing_required(state: State, id: Str) -> Bool {
  every name: Text {
    if state.requirements.row(name) is some(requirement) {
      every hop in requirement.route {
        list_once_accepted(state, id, hop) is some(list)
          and required.is_allowed(requirement.traffic, list)
      }
    }
  }
}

spec fn order_of(state: State, id: Str) -> [Text] { state.batches.row(id)?.install_order() else [] }

spec fn is_signed(signature: Signature, tx: Tx) -> Bool {
  signature.by == tx.user_id and signature.at == tx.now
}

// The example is part of a required connection, and the batch would leave it denied on its route.
spec fn would_happen(blockage: Blockage, state: State, id: Str) -> Bool {
  state.requirements.row(blockage.requirement) is some(requirement)
    and (any hop in requirement.route { hop == blockage.firewall })
    and list_once_accepted(state, id, blockage.firewall) is some(list)
    and blockage.is_real(requirement.traffic, list)
}

// Everything is checked here, in the change that commits, since the lists and the connections that
// are required or forbidden may have changed since the second administrator looked.
pub fn accept(edit state: State, tx: Tx, id: Str) -> Outcome {
  claim succeeds == may_accept(old state, tx, id)
  claim if succeeds and (old state).is_connected() {
    (result is not :blocked(_)) == blocks_nothing_required(old state, id)
  }

  claim if succeeds and (old state).is_connected() and (old state).is_sealed() {
    (result is :committed(_))
      == (blocks_nothing_required(old state, id)
        and (old state).acceptance_leaks_nothing(id, order_of(old state, id)))
  }

  claim if succeeds {
    match result {
      :committed(accepted) => accepted.status is :accepted(signature) and is_signed(signature, tx)
      :blocked(blockages) => not blockages.is_empty()
        and every blockage in blockages { would_happen(blockage, old state, id) }
      :leaking(found) => not found.is_empty()
        and acceptance_leaks.are_real(found, old state, id, order_of(old state, id))
    }
  }

  // Each of the batch's firewalls gets its rehearsed list, and no other list changes.
  claim if succeeds and result is :committed(accepted) {
    state.batches.row(id) == accepted and accepted.status is :accepted(_) and every name: Text {
      state.firewalls.row(name)?.policy == list_once_accepted(old state, id, name)
    }
  } else {
    identical(state, old state)
  }

  claim if (old state).is_sealed() and (old state).is_valid() { state.is_sealed() }

  pending = open_batch(state, id)
  if pending.uploaded.by == tx.user_id {
    fail error.forbidden("Another administrator has to accept your batch.", code: "own_batch")
  }

  if tx.members.get(pending.uploaded.by)?.disabled != false {
    fail error.conflict("Its author's account is disabled.", code: "author_disabled")
  }

  review = checks.review(state, id)
  if not review.stale_firewalls.is_empty() {
    fail error.conflict(
      "A list has changed since the rehearsal. Upload the batch again.",
      code: "stale",
    )
  }

  if not review.blockages.is_empty() { return :blocked(review.blockages) }
  found = acceptance_leaks.find(state, id, review.proposed, pending.install_order())
  if not found.is_empty() { return :leaking(found) }

  proof last_step_is_whole(state, id)
  accepted = Batch { ..pending, status: :accepted(Signature { by: tx.user_id, at: tx.now }) }
  install(edit state, id, review.proposed)
  state.batches.put(id, accepted)
  :committed(accepted)
}

// The order has all of the batch's firewalls, so its last step leaves the lists that are committed.
proof fn last_step_is_whole(state: State, id: Str) {
  claim if state.is_valid()
      and state.is_sealed()
      and state.acceptance_leaks_nothing(id, order_of(state, id)) {
    every name: Text {
      if state.forbidden.row(name) is some(forbidden) {
        forbidden.is_shut(hop => list_once_accepted(state, id, hop))
      }
    }
  }

  order = order_of(state, id)
  last = order.size - 1
  prove if state.is_sealed() and state.acceptance_leaks_nothing(id, order) {
    every name: Text {
      if state.forbidden.row(name) is some(forbidden) {
        state.acceptance_shuts(id, order[..last + 1], forbidden)
      }
    }
  }
}

fn install(edit state: State, id: Str, proposed: Lists) {
  claim every name: Text {
    state.firewalls.row(name)
      == if proposed.get(name) is some(policy) {
        some(Firewall { policy, last_batch: id })
      } else {
        (old state).firewalls.row(name)
      }
  }

  for name, policy in proposed {
    state.firewalls.put(name, Firewall { policy, last_batch: id })
  }
}

// Any administrator may, so this is also how its author withdraws it.
pub fn reject(edit state: State, tx: Tx, id: Str) -> Batch {
  claim succeeds == ((old state).batches.row(id)?.status is some(:open))
  claim if succeeds {
    state.batches.row(id) == result and result.status is :rejected(signed) and is_signed(signed, tx)
  }

  // No list changes.
  claim identical(state.firewalls, (old state).firewalls)

  signature = Signature { by: tx.user_id, at: tx.now }
  rejected = Batch { ..open_batch(state, id), status: :rejected(signature) }
  state.batches.put(id, rejected)
  rejected
}

pub fn open_batch(state: State, id: Str) -> Batch {
  found = error.found(state.batches.get(id))
  if found.status is not :open {
    fail error.conflict("The batch has already been accepted or rejected.", code: "not_open")
  }

  found
}
