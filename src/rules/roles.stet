// The rule for the roles that the other rules go by.
part of state

inline fn role_rules(before: State, after: State, edit tx: Tx) {
  by_admin = after.roles.all_changes(before.roles, (_, _, _) => tx.role >= admin_rank)
  tx.guard_rule("only an admin gives or takes a role", by_admin)
}
