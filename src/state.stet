// The stored data, and the rules that every change to it has to pass.
import server/saved_state
import server/store
import ./policy { Policy }

pub data Firewall { policy: Policy }

pub type State { pub firewalls: store.Table<Text, Firewall> = store.Table() }
pub State is store.Tables

pub const database = saved_state.Database<State>.new()

pub State is saved_state.Stored {
  keeps_members = true

  fn rules(_before: State, _after: State, edit _tx: saved_state.Tx) {}
}
