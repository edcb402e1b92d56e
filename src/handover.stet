// Who the owner is. That's settled as the service starts, and no request can change it.
import error
import settings
import server/account
import server/members
import server/rules
import server/saved_state { Tx }
import ./state { database, owner_role }

// Leaves one owner, who is new if no account had OWNER_NAME. Call it before serving.
pub fn settle_owner() {
  // The old owner steps down in the change that adds the new one, so a crash can't come between
  // them. Nor could the list's order tell them apart afterwards, if the clock had been set back.
  members.add_admin_from_env_with(
    "OWNER_NAME",
    "OWNER_PASSWORD",
    database,
    role: owner_role,
    (draft, added) => demote_all_but(edit draft.tx, added.id),
  )

  // That call only warns if it fails, even if the disk is at fault and not the settings.
  if is_handover_due() { fail error.other("the new owner couldn't be saved") }

  // Data from an earlier version may have several owners. They're listed oldest first.
  ids = owner_ids(database.members())
  if ids.size > 1 {
    database.change(rules.no_caller(), (_, tx) => demote_all_but(edit tx, ids[ids.size - 1]))
  }
}

// The settings have a valid name that no account has, and a valid password.
fn is_handover_due() -> Bool {
  name = settings.text("OWNER_NAME") else return false
  if database.members().by_name(name) is not none { return false }
  _ = account.hash_env_password(
    "OWNER_PASSWORD",
    account.PasswordRules {},
  ) catch error.Error { cause: :setting, .. } {
    return false
  }

  // The library checks a name only as it adds an account.
  database.change(rules.no_caller(), (_, tx) => {
    _ = members.add_account(edit tx, name, members.no_password(), database)
    tx.rollback()
  }) catch error.Error { status: 400 | 409, .. } {
    return false
  }

  true
}

pub fn is_owner(member: members.Member) -> Bool { member.role >= owner_role }

fn owner_ids(everyone: members.Members) -> List<Text> {
  everyone.list().items.filter(is_owner).map(member => member.id)
}

fn demote_all_but(edit tx: Tx, owner_id: Str) {
  tx.allow_when_full()
  for id in owner_ids(tx.members) {
    if id == owner_id { continue }
    members.set_role(edit tx, id, 0, members.allowed_by_app(), database)
    tx.log_after_commit("{owner_id} replaced {id} as the owner")
  }
}
