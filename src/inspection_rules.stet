// What the rules about draws and inspections mean. These are written apart from the code that
// draws and inspects, so that one slip can't change both.
part of state

// Whether the brief says that this task must be inspected in this student's rooms.
pub fn State.must_inspect(self, student_id: Str, task_id: Str) -> Bool {
  @is_safety_task(task_id) or @missed_last_time(student_id, task_id)
}

// The same for a room, in which any of the work may be by any student who has had it.
pub fn State.must_inspect_in(self, job: Job, task_id: Str) -> Bool {
  @must_inspect(job.student_id, task_id)
    or (job.first_finish is some(finish) and @must_inspect(finish.student_id, task_id))
    or job.handed_on_by.any(student_id => @must_inspect(student_id, task_id))
}

fn remembers_students(was: Job?, now: Job?) -> Bool {
  (some(earlier), some(later)) = (was, now) else return true
  (later.student_id == earlier.student_id or later.handed_on_by.has(earlier.student_id))
    and earlier.handed_on_by.all(student_id => later.handed_on_by.has(student_id))
}

// This is for rules and claims. A claim in main.stet keeps any export from calling it.
pub fn State.missed_last_time(self, student_id: Str, task_id: Str) -> Bool {
  @record_of(student_id, task_id) is some(record) and record.was_missed_last_time()
}

pub fn State.was_drawn(self, job_id: Str, task_id: Str) -> Bool {
  @drawn(job_id) is some(picks) and picks.any(pick => pick.task_id == task_id)
}

// Exports get this from access.picks. A claim in main.stet keeps them from calling it themselves.
pub fn State.drawn(self, job_id: Str) -> List<Pick>? {
  stored = try @draws.get(job_id)
  stored.read(private_rows.read_as(instructors))?.picks
}

fn draws_have_required_tasks(before: State, after: State) -> Bool {
  after.jobs.all_changes(before.jobs, (id, was, now) => {
    finish = now?.first_finish else return true
    if was?.first_finish is not none { return true }
    picks = after.drawn(id) else return false
    before.current_task_ids().all(task_id => {
      not before.must_inspect(finish.student_id, task_id)
        or picks.any(pick => pick.task_id == task_id)
    })
  })
}

// How many times a job has been inspected, and whether it's ready.
fn results_of(job: Job?) -> (Int, Bool) {
  if job is some(saved) { (saved.inspections.size, saved.stage is :ready) } else { (0, false) }
}

fn keeps_inspections(was: Job?, now: Job?) -> Bool {
  earlier = was else return true
  later = now else return earlier.inspections.is_empty()
  count = earlier.inspections.size
  count <= later.inspections.size and later.inspections[..count] == earlier.inspections[..]
}

// From when an instructor begins until their verdicts are saved, the room waits as it is.
fn stays_with_inspector(was: Job?, now: Job?) -> Bool {
  earlier = was else return true
  if earlier.stage is not :waiting or earlier.inspector_id is none { return true }
  later = now else return false
  later.student_id == earlier.student_id
    and (later.inspections.size > earlier.inspections.size
      or (later.stage is :waiting and later.inspector_id is not none))
}

// Whether this change begins an inspection, saves one or makes the room ready.
fn is_inspection_step(was: Job?, now: Job?) -> Bool {
  results_of(was).0 != results_of(now).0
    or (now?.stage == Stage.ready and was?.stage != Stage.ready)
    or (now?.inspector_id is not none and now?.inspector_id != was?.inspector_id)
}

// Anyone who has had the room may have done some of the work.
fn is_others_work(job: Job?, user_id: Str) -> Bool {
  saved = job else return false
  saved.first_finish is some(finish)
    and finish.student_id != user_id
    and saved.student_id != user_id
    and not saved.handed_on_by.has(user_id)
}

fn ready_rooms_passed_required(before: State, after: State) -> Bool {
  after.jobs.all_changes(before.jobs, (_, was, now) => {
    job = now else return true
    if job.stage is not :ready or was?.stage == Stage.ready { return true }
    before.current_task_ids().all(task_id => {
      not before.must_inspect_in(job, task_id) or job.has_passed(task_id)
    })
  })
}

// Whether this room has passed every safety task that's now on the checklist.
fn State.has_passed_safety(self, job: Job) -> Bool {
  claim result == @is_safe(job)

  @current_task_ids().all(task_id => not @is_safety_task(task_id) or job.has_passed(task_id))
}

// Whether all that this change does to a job is to have it wait for a safety task.
pub fn State.is_held_back(self, was: Job?, now: Job?) -> Bool {
  (some(earlier), some(later)) = (was, now) else return false
  earlier.stage is :ready
    and later == Job { ..earlier, stage: :waiting, since: later.since }
    and not @has_passed_safety(earlier)
}

fn ready_rooms_passed_draw(before: State, after: State) -> Bool {
  after.jobs.all_changes(before.jobs, (id, was, now) => {
    job = now else return true
    if job.stage is not :ready or results_of(was) == results_of(now) { return true }
    picks = before.drawn(id) else return false
    picks.all(pick => job.has_passed(pick.task_id))
      and job.inspections.all(it => it.verdicts.all(verdict => job.has_passed(verdict.task_id)))
  })
}

// Whether this task has passed in this room, and hasn't since been sent back or needed repair.
pub fn Job.has_passed(self, task_id: Str) -> Bool {
  latest = @inspections.last_where(it => it.has_verdict_on(task_id)) else return false
  latest.verdicts.last_where(it => it.task_id == task_id) is some(verdict)
    and verdict.fault is none
    and not verdict.needs_repair
}

pub fn Job.has_verdict_on(self, task_id: Str) -> Bool {
  @inspections.any(inspection => inspection.has_verdict_on(task_id))
}

pub fn Inspection.has_verdict_on(self, task_id: Str) -> Bool {
  @verdicts.any(verdict => verdict.task_id == task_id)
}
