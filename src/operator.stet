// Who the operator is. This is the only module that may change a member's role.
import server/members
import server/saved_state { Draft, Tx }
import ./names
import ./state { database, operator_role }

// Makes the account that the settings name, unless a member already has that name. It replaces the
// earlier operators in the same change, so a crash can't leave both or neither.
pub fn add_from_settings() {
  members.add_admin_from_env_with(
    "OPERATOR_NAME",
    "OPERATOR_PASSWORD",
    database,
    operator_role,
    (Draft { tx, .. }, added) => {
      names.check_is_unshared(tx.members, added)
      demote_all_but(edit tx, added.id)
    },
  )
}

fn demote_all_but(edit tx: Tx, operator_id: Str) {
  for member in tx.members.list().items {
    if member.role >= operator_role and member.id != operator_id {
      members.set_role(edit tx, member.id, 0, members.allowed_by_app(), database)
    }
  }
}
