// The rules that every change has to follow. `stet prove` shows that no mutation can break one that
// has a `proved require`. All of them are also checked as each change is saved.
part of state

fn is_instructor(tx: saved_state.Tx) -> Bool { tx.role >= Role.instructor.rank() }

fn setup_rules(before: State, after: State, edit tx: saved_state.Tx) {
  only_own_name = after.names.all_changes(before.names, (id, _, _) => id == tx.user_id)
  tx.guard_rule("only an instructor sets someone else's name", only_own_name or is_instructor(tx))

  same_tasks = after.tasks.all_changes(before.tasks, (_, _, _) => false)
  kept_tasks =
    tx.keeps_rule("only an instructor changes the tasks", same_tasks or is_instructor(tx))
  proved require kept_tasks
}
