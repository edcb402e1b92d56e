// The stored data, and the rules that every change to it has to pass.
import server/saved_state { Tx }
import server/store
import ./batch { Batch, Rehearsal }
import ./policy { Policy }
import ./required { Requirement }

pub data Firewall { policy: Policy }

pub type State {
  pub firewalls: store.Table<Text, Firewall> = store.Table(),
  pub requirements: store.Table<Text, Requirement> = store.Table(),
  pub batches: store.Table<Text, Batch> = store.Table(),

  // The key is a batch's id and a firewall's name. These are large, and are kept for good.
  pub rehearsals: store.Table<(Text, Text), Rehearsal, store.OnDisk> = store.Table(),
}

pub State is store.Tables

pub const database = saved_state.Database<State>.new()

pub spec fn State.lets_through(self, requirement: Requirement) -> Bool {
  every hop in requirement.route {
    @firewalls.row(hop) is some(firewall)
      and required.is_allowed(requirement.traffic, firewall.policy)
  }
}

// Every firewall on each required connection's route exists, and allows all of it.
pub spec fn State.is_connected(self) -> Bool {
  every name: Text {
    if @requirements.row(name) is some(requirement) { @lets_through(requirement) }
  }
}

pub proof fn new_state_is_connected() { claim State {}.is_connected() }

pub State is saved_state.Stored {
  keeps_members = true

  // This runs after every change, whichever route made it. If a rule is broken, nothing is saved.
  fn rules(before: State, after: State, edit tx: Tx) {
    is_fixed = after.rehearsals.all_old_rows(before.rehearsals, _ => false)
    tx.guard_rule("a rehearsal is never altered", is_fixed)

    if not tx.skips_proof {
      proved require if before.is_connected() { after.is_connected() }
    }
  }
}
