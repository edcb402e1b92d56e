// The stored data, and the rules that every change to it has to pass.
import server/saved_state { Tx }
import server/store
import ./batch { Batch, Rehearsal }
import ./policy { is_well_formed, Policy }
import ./required
import ./routed { Routed }

// Every member is an administrator. The owner also has this role, which `Staff` routes need.
pub const owner_role = 1

// `last_batch` is none while the list is as it was registered.
pub data Firewall { policy: Policy, last_batch: Text? = none }

pub type State {
  pub firewalls: store.Table<Text, Firewall> = store.Table(),
  pub requirements: store.Table<Text, Routed> = store.Table(),
  pub forbidden: store.Table<Text, Routed> = store.Table(),
  pub batches: store.Table<Text, Batch> = store.Table(),

  // The key is a batch's id and a firewall's name. These are large, and are kept for good.
  pub rehearsals: store.Table<(Text, Text), Rehearsal, store.OnDisk> = store.Table(),
}

pub State is store.Tables

pub const database = saved_state.Database<State>.new()

pub spec fn State.lets_through(self, requirement: Routed) -> Bool {
  every hop in requirement.route {
    @firewalls.row(hop) is some(firewall)
      and required.is_allowed(requirement.traffic, firewall.policy)
  }
}

// Every firewall on each required connection's route exists, and allows all of it.
pub spec fn State.is_connected(self) -> Bool {
  every name: Text {
    if @requirements.row(name) is some(requirement) { @lets_through(requirement) }
  }
}

pub spec fn State.shuts(self, forbidden: Routed) -> Bool {
  (every hop in forbidden.route { @firewalls.row(hop) is not none })
    and forbidden.is_shut(hop => @firewalls.row(hop)?.policy)
}

// The firewalls on each forbidden connection's route exist, and deny all of it between them.
pub spec fn State.is_sealed(self) -> Bool {
  every name: Text {
    if @forbidden.row(name) is some(forbidden) { @shuts(forbidden) }
  }
}

// A firewall's list as an open batch is checked for acceptance. The `installed` firewalls have the
// batch's lists, and the others their current ones.
pub spec fn State.acceptance_list(self, id: Str, installed: [Text], name: Text) -> Policy? {
  current = @firewalls.row(name)?.policy
  if installed.has(name) { @rehearsals.row((id, name))?.after else current } else { current }
}

pub spec fn State.acceptance_shuts(self, id: Str, installed: [Text], forbidden: Routed) -> Bool {
  forbidden.is_shut(hop => @acceptance_list(id, installed, hop))
}

// It wouldn't leak after any step, if the batch were installed in this order.
pub spec fn State.acceptance_never_leaks(self, id: Str, order: [Text], forbidden: Routed) -> Bool {
  every step in 0..order.size { @acceptance_shuts(id, order[..step + 1], forbidden) }
}

pub spec fn State.acceptance_leaks_nothing(self, id: Str, order: [Text]) -> Bool {
  every name: Text {
    if @forbidden.row(name) is some(forbidden) { @acceptance_never_leaks(id, order, forbidden) }
  }
}

// A firewall's list as an accepted batch is checked for download. The batch's own firewalls begin
// with the lists that it was rehearsed on, and the others have their current lists throughout.
pub spec fn State.download_list(self, id: Str, installed: [Text], name: Text) -> Policy? {
  rehearsal = @rehearsals.row((id, name)) else return @firewalls.row(name)?.policy
  if installed.has(name) { rehearsal.after } else { rehearsal.before }
}

pub spec fn State.download_shuts(self, id: Str, installed: [Text], forbidden: Routed) -> Bool {
  forbidden.is_shut(hop => @download_list(id, installed, hop))
}

// If it's shut before an accepted batch's first step, it's shut after every step.
pub spec fn State.download_never_opens(self, id: Str, order: [Text], forbidden: Routed) -> Bool {
  not @download_shuts(id, [], forbidden)
    or every step in 0..order.size { @download_shuts(id, order[..step + 1], forbidden) }
}

pub spec fn State.download_opens_nothing(self, id: Str, order: [Text]) -> Bool {
  every name: Text {
    if @forbidden.row(name) is some(forbidden) { @download_never_opens(id, order, forbidden) }
  }
}

spec fn accepts_no_leak(before: State, after: State) -> Bool {
  every id: Text {
    if before.batches.row(id) is some(pending)
        and pending.status is :open
        and after.batches.row(id)?.status is some(:accepted(_)) {
      before.acceptance_leaks_nothing(id, pending.install_order())
    }
  }
}

spec fn State.has_well_formed_lists(self) -> Bool {
  every name: Text {
    if @firewalls.row(name) is some(firewall) { is_well_formed(firewall.policy.rules) }
  }
}

// Each rehearsal is true, and is among its batch's effects.
pub spec fn State.has_true_rehearsals(self) -> Bool {
  every key: (Text, Text) {
    if @rehearsals.row(key) is some(rehearsal) {
      rehearsal.is_true()
        and @batches.row(key.0) is some(owner)
        and any effect in owner.effects { effect.firewall == key.1 }
    }
  }
}

// Each of a batch's effects counts the changes in its rehearsal.
pub spec fn State.has_true_effects(self) -> Bool {
  every id: Text {
    if @batches.row(id) is some(saved) {
      every effect in saved.effects {
        @rehearsals.row((id, effect.firewall)) is some(rehearsal) and effect.counts(rehearsal)
      }
    }
  }
}

pub spec fn State.has_whole_orders(self) -> Bool {
  every id: Text {
    if @batches.row(id) is some(saved) { saved.is_well_ordered() }
  }
}

pub spec fn State.is_valid(self) -> Bool {
  @has_well_formed_lists()
    and @has_true_rehearsals()
    and @has_true_effects()
    and @has_whole_orders()
}

// Accepting a batch takes each of its firewalls from the rehearsed list to the resulting one.
spec fn installs_whole_batches(before: State, after: State) -> Bool {
  every key: (Text, Text) {
    if before.rehearsals.row(key) is some(rehearsal)
        and before.batches.row(key.0)?.status is some(:open)
        and after.batches.row(key.0)?.status is some(:accepted(_)) {
      before.firewalls.row(key.1)?.policy == rehearsal.before
        and after.firewalls.row(key.1)?.policy == rehearsal.after
    }
  }
}

pub proof fn new_state_is_sound() {
  claim State {}.is_connected() and State {}.is_sealed() and State {}.is_valid()
}

pub State is saved_state.Stored {
  keeps_members = true

  // This runs after every change, whichever route made it. If a rule is broken, nothing is saved.
  fn rules(before: State, after: State, edit tx: Tx) {
    // A new table won't compile until it's listed here.
    State { firewalls, requirements, forbidden, batches, rehearsals } = after

    in_order =
      batches.all_changes(before.batches, (_, was, now) => is_fair_step(was, now, tx.user_id))
    kept_in_order =
      tx.keeps_rule("a batch is decided once, and never accepted by its author", in_order)
    proved require kept_in_order

    is_fixed = rehearsals.all_changes(
      before.rehearsals,
      ((id, _), was, _) => was is none and not before.batches.has(id),
    )
    kept_fixed = tx.keeps_rule("a batch's rehearsal is never altered", is_fixed)
    proved require kept_fixed

    as_rehearsed = firewalls.all_changes(before.firewalls, (name, was, now) => match (was, now) {
      (some(old_row), some(new_row)) => is_rehearsed_edit(before, after, name, old_row, new_row)
      else => true
    })

    kept_as_rehearsed =
      tx.keeps_rule("a list changes only as the batch being accepted was rehearsed", as_rehearsed)
    proved require kept_as_rehearsed

    is_whole = batches.all_changes(before.batches, (id, _, now) => {
      decided = now else return true
      decided.status is not :accepted(_)
        or decided.effects.all(effect => firewalls.get(effect.firewall)?.last_batch == id)
    })

    tx.guard_rule("an accepted batch changes all of its firewalls", is_whole)

    // Without this, a change could stay connected by dropping whatever it blocks.
    is_kept = requirements.all_old_rows(before.requirements, _ => tx.role >= owner_role)
    kept_required = tx.keeps_rule("only the owner alters or removes a required connection", is_kept)
    proved require kept_required

    is_still_forbidden = forbidden.all_old_rows(before.forbidden, _ => tx.role >= owner_role)
    kept_forbidden =
      tx.keeps_rule("only the owner alters or removes a forbidden connection", is_still_forbidden)
    proved require kept_forbidden

    // Without this, anyone could replace a list by removing its firewall and registering it again.
    is_registered = firewalls.all_changes(
      before.firewalls,
      (_, _, now) => now is not none or tx.role >= owner_role,
    )
    kept_registered = tx.keeps_rule("only the owner removes a firewall", is_registered)
    proved require kept_registered

    // An owner's account has the role from when it's added, so a former owner never gets it back.
    promotes_nobody = tx.members.new_roles().all(given => given.role < owner_role)
    tx.guard_rule("no existing account becomes an owner", promotes_nobody)

    if not tx.skips_proof {
      proved require if before.is_connected() { after.is_connected() }
      proved require if before.is_sealed() and before.is_valid() { after.is_sealed() }
      proved require if before.is_sealed() { accepts_no_leak(before, after) }
      proved require if before.is_valid() { after.has_well_formed_lists() }
      proved require if before.is_valid() { after.has_true_rehearsals() }
      proved require if before.is_valid() { after.has_true_effects() }
      proved require if before.is_valid() { after.has_whole_orders() }
      proved require if before.is_valid() { is_whole }
      proved require installs_whole_batches(before, after)
    }
  }
}

fn is_fair_step(was: Batch?, now: Batch?, user_id: Str) -> Bool {
  current = now else return false
  previous = was else return current.status is :open and current.uploaded.by == user_id
  is_signed = match current.status {
    :open => false
    :accepted(signature) => signature.by == user_id and user_id != previous.uploaded.by
    :rejected(signature) => signature.by == user_id
  }

  is_signed and previous == Batch { ..current, status: :open }
}

fn is_rehearsed_edit(before: State, after: State, name: Str, was: Firewall, now: Firewall) -> Bool {
  id = now.last_batch else return false
  rehearsal = before.rehearsals.get((id, name)) else return false
  before.batches.get(id)?.status is some(:open)
    and after.batches.get(id)?.status is some(:accepted(_))
    and was.policy == rehearsal.before
    and now.policy == rehearsal.after
}
