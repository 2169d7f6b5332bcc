// How a start adds an admin, who replaces all the earlier ones.
import server/members
import server/saved_state { Tx }
import ./access { admin_role }
import ./state { database }

// Adds the admin whom the settings name, unless that name has been used before. The same save shuts
// out every earlier admin. server/members logs a warning if the name is a shut-out admin's.
pub fn add_from_settings() {
  members.add_admin_from_env_with(
    "ADMIN_NAME",
    "ADMIN_PASSWORD",
    database,
    admin_role,
    (draft, added) => shut_out_others(edit draft.tx, added),
  )
}

// Every member is an admin, since nobody can sign up.
fn shut_out_others(edit tx: Tx, added: members.NewMember) {
  // Nobody else is left, and the new admin always is.
  claim if succeeds {
    every admin in (old tx).members.list().items {
      admin.id == added.id or admin.disabled or shut_out(_, admin.id) returned _
    }
  }

  claim before shut_out(_, id) { id != added.id }

  others = tx.members.list().items.filter(admin => admin.id != added.id and not admin.disabled)
  for done, admin in others {
    invariant every i in 0..done { shut_out(_, others[i].id) returned _ }

    shut_out(edit tx, admin.id)
  }

  tx.log_after_commit("admins: added {added.name}, and shut out {others.size}")
}

// Ends an admin's sessions and their password. The keys that they issued belong to teams, and stay.
fn shut_out(edit tx: Tx, id: Str) {
  // If they were only disabled, their password would get 403, and so be told from a wrong one.
  members.set_password(edit tx, id, members.no_password(), members.allowed_by_app(), database)
  members.disable(edit tx, id, members.allowed_by_app(), database)
}
