// The stored data, and the rules that every change to it has to pass.
import server/saved_state { Tx }
import server/store
import ./blocked

pub type Role = marketer | manager | checkout

// The server library's own rank for whoever manages accounts. Everyone else has rank 0.
pub const admin_rank = 1

pub type State {
  pub roles: store.Table<Text, Role> = store.Table(),  // by member id
  pub blocked: blocked.Words = blocked.Words(),
}

pub State is store.Tables

pub const database = saved_state.Database<State>.new()

pub State is saved_state.Stored {
  keeps_members = true

  fn rules(before: State, after: State, edit tx: Tx) {
    // A new table won't compile until it's listed here.
    State { roles, blocked: words } = after

    by_admin = roles.all_changes(before.roles, (_, _, _) => tx.role >= admin_rank)
    tx.guard_rule("only an admin gives or takes a role", by_admin)

    is_manager = before.roles.get(tx.user_id) is some(:manager)
    words_by_manager = words.by_key.all_changes(before.blocked.by_key, (_, _, _) => is_manager)
    tx.guard_rule("only a manager changes the blocked words", words_by_manager)
  }
}
