// The rules that every change has to follow. `stet prove` shows that no mutation can break one that
// has a `proved require`. All of them are also checked as each change is saved.
part of state

pub State is saved_state.Stored {
  keeps_members = true
  keeps_jobs = true
  staff_role = Role.instructor.rank()  // The lowest rank for an export that takes `Staff`.

  fn rules(before: State, after: State, edit tx: saved_state.Tx) {
    State { names, tasks, rooms } = after
    is_instructor = tx.role >= Role.instructor.rank()

    only_own_name = names.all_changes(before.names, (id, _, _) => id == tx.user_id)
    tx.guard_rule("only an instructor sets someone else's name", only_own_name or is_instructor)

    same_tasks = tasks.all_changes(before.tasks, (_, _, _) => false)
    kept_tasks = tx.keeps_rule("only an instructor changes the tasks", same_tasks or is_instructor)
    proved require kept_tasks

    same_rooms = rooms.all_changes(before.rooms, (_, was, now) => was?.number == now?.number)
    kept_rooms = tx.keeps_rule("only an instructor lists the rooms", same_rooms or is_instructor)
    proved require kept_rooms
  }
}
