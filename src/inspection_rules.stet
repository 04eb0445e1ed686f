// What the rules about draws and inspections mean. These are written apart from the code that
// draws and inspects, so that one slip can't change both.
part of state

// Whether the brief says that this task must be inspected in this student's rooms.
fn State.must_inspect(self, student_id: Str, task_id: Str) -> Bool {
  if @is_safety_task(task_id) { return true }
  stored = @records.get((student_id, task_id)) else return false
  stored.read(private_rows.read_as(student_id)) is some(record) and record.was_missed_last_time()
}

fn State.drawn(self, job_id: Str) -> List<Pick>? {
  stored = try @draws.get(job_id)
  stored.read(private_rows.read_as(instructors))?.picks
}

fn draws_have_required_tasks(before: State, after: State) -> Bool {
  after.jobs.all_changes(before.jobs, (id, was, now) => {
    finish = now?.first_finish else return true
    if was?.first_finish is not none { return true }
    picks = after.drawn(id) else return false
    before.current_task_ids().all(task_id => {
      not before.must_inspect(finish.student_id, task_id)
        or picks.any(pick => pick.task_id == task_id)
    })
  })
}
