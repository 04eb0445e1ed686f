// The rules about a room's draw, and what they mean. These are written apart from the code that
// draws, so that one slip can't change both.
part of state

fn draw_rules(before: State, after: State, edit tx: saved_state.Tx) {
  is_drawn_once = after.draws.all_old_rows(before.draws, _ => false)
    and after.jobs.all_changes(before.jobs, (_, was, now) => {
      was?.first_finish is none or was?.first_finish == now?.first_finish
    })

  kept_draws = tx.keeps_rule("a room's tasks are drawn once", is_drawn_once)
  proved require kept_draws

  // So there's nothing to learn before a student finishes.
  is_drawn_at_finish = after.draws.all_changes(before.draws, (id, _, _) => {
    before.jobs.get(id)?.first_finish is none and after.jobs.get(id)?.first_finish is not none
  })

  kept_late = tx.keeps_rule("nothing is drawn until a room is finished", is_drawn_at_finish)
  proved require kept_late

  kept_required = tx.keeps_rule(
    "every safety task and missed task is drawn",
    draws_have_required_tasks(before, after),
  )
  proved require kept_required
}

fn draws_have_required_tasks(before: State, after: State) -> Bool {
  after.jobs.all_changes(before.jobs, (id, was, now) => {
    finish = now?.first_finish else return true
    if was?.first_finish is not none { return true }
    picks = after.drawn(id) else return false
    before.current_task_ids().all(task_id => {
      not before.must_inspect(finish.student_id, task_id)
        or picks.any(pick => pick.task_id == task_id)
    })
  })
}

// Whether the brief says that this task must be inspected in this student's rooms.
pub fn State.must_inspect(self, student_id: Str, task_id: Str) -> Bool {
  @is_safety_task(task_id) or @missed_last_time(student_id, task_id)
}

// The same for a room, in which any of the work may be by any student who has had it.
pub fn State.must_inspect_in(self, job: Job, task_id: Str) -> Bool {
  @must_inspect(job.student_id, task_id)
    or (job.first_finish is some(finish) and @must_inspect(finish.student_id, task_id))
    or job.handed_on_by.any(student_id => @must_inspect(student_id, task_id))
}

// This is for rules and claims. A claim in main.stet keeps any export from calling it.
pub fn State.missed_last_time(self, student_id: Str, task_id: Str) -> Bool {
  @record_of(student_id, task_id) is some(record) and record.was_missed_last_time()
}

pub fn State.was_drawn(self, job_id: Str, task_id: Str) -> Bool {
  @drawn(job_id) is some(picks) and picks.any(pick => pick.task_id == task_id)
}

// Exports get this from access.picks. A claim in main.stet keeps them from calling it themselves.
pub fn State.drawn(self, job_id: Str) -> List<Pick>? {
  stored = try @draws.get(job_id)
  stored.read(private_rows.read_as(instructors))?.picks
}
