// The rules about inspecting and releasing a room, and what they mean. These are written apart from
// the code that inspects, so that one slip can't change both.
part of state

// ## Inspecting

fn inspection_rules(before: State, after: State, edit tx: saved_state.Tx) {
  may_judge = is_by_instructor(tx)
    or (after.records.all_changes(before.records, (_, _, _) => false)
      and (after.jobs.all_changes(before.jobs, (_, was, now) => results_of(was) == results_of(now))
        or only_holds_or_queues(before, after, tx)))
  kept_results = tx.keeps_rule("only an instructor passes or fails anything", may_judge)
  proved require kept_results

  verdicts_stand = after.jobs.all_changes(before.jobs, (_, was, now) => keeps_inspections(was, now))
  kept_verdicts = tx.keeps_rule("a verdict is never changed or removed", verdicts_stand)
  proved require kept_verdicts

  is_signed = after.jobs.all_changes(before.jobs, (_, was, now) => {
    is_signed_by(was, now, tx.user_id, tx.now, after.last_stamp)
  })

  kept_signed = tx.keeps_rule("an inspection says who made it, and of whose work", is_signed)
  proved require kept_signed

  stays_put = after.jobs.all_changes(before.jobs, (_, was, now) => stays_with_inspector(was, now))
  kept_begun = tx.keeps_rule("a room isn't taken back once its inspection has begun", stays_put)
  proved require kept_begun

  is_impartial = after.jobs.all_changes(before.jobs, (_, was, now) => {
    not is_inspection_step(was, now) or (is_by_instructor(tx) and is_others_work(was, tx.user_id))
  })

  kept_impartial = tx.keeps_rule("nobody inspects their own work", is_impartial)
  proved require kept_impartial
}

// How many times a job has been inspected, and whether it's ready.
fn results_of(job: Job?) -> (Int, Bool) {
  if job is some(saved) { (saved.inspections.size, saved.stage is :ready) } else { (0, false) }
}

fn keeps_inspections(was: Job?, now: Job?) -> Bool {
  earlier = was else return true
  later = now else return earlier.inspections.is_empty()
  count = earlier.inspections.size
  count <= later.inspections.size and later.inspections[..count] == earlier.inspections[..]
}

// The inspection that this change adds to a job, if any.
fn new_inspection(was: Job?, now: Job?) -> Inspection? {
  (earlier, later) = (try was, try now)
  if later.inspections.size > earlier.inspections.size { later.inspections.last() } else { none }
}

// Inspections are added one at a time. Who is shown a correction's verdict depends on these names.
fn is_signed_by(was: Job?, now: Job?, user_id: Str, at: Moment, stamp: Moment) -> Bool {
  (some(job), some(inspection)) = (was, new_inspection(was, now)) else return true
  now?.inspections.size == job.inspections.size + 1
    and inspection.instructor_id == user_id
    and inspection.at == at
    and inspection.stamp == stamp
    and if job.inspections.is_empty() {
      job.first_finish?.student_id == inspection.student_id
        and inspection.shared_with == job.also_finished_by
    } else {
      job.student_id == inspection.student_id and inspection.shared_with.is_empty()
    }
}

// From when an instructor begins until their verdicts are saved, the room waits as it is.
fn stays_with_inspector(was: Job?, now: Job?) -> Bool {
  earlier = was else return true
  if earlier.stage is not :waiting or earlier.inspector_id is none { return true }
  later = now else return false
  later.student_id == earlier.student_id
    and (later.inspections.size > earlier.inspections.size
      or (later.stage is :waiting and later.inspector_id is not none))
}

// Whether this change begins an inspection, saves one or makes the room ready.
fn is_inspection_step(was: Job?, now: Job?) -> Bool {
  results_of(was).0 != results_of(now).0
    or (now?.stage == Stage.ready and was?.stage != Stage.ready)
    or (now?.inspector_id is not none and now?.inspector_id != was?.inspector_id)
}

// Anyone who has had the room may have done some of the work.
fn is_others_work(job: Job?, user_id: Str) -> Bool {
  saved = job else return false
  saved.first_finish is some(finish)
    and finish.student_id != user_id
    and saved.student_id != user_id
    and not saved.handed_on_by.has(user_id)
}

// ## Releasing a room, and holding it back

fn release_rules(before: State, after: State, edit tx: saved_state.Tx) {
  stays_ready = after.jobs.all_changes(before.jobs, (_, was, now) => {
    was?.stage != Stage.ready
      or now?.stage == Stage.ready
      or after.is_held_back(was, now)
      or is_moved_by_repair(before, after, was, now)
  })

  kept_released =
    tx.keeps_rule("a room is only held back for a safety task or a serious repair", stays_ready)
  proved require kept_released

  kept_ready = tx.keeps_rule(
    "a ready room has passed every safety task and missed task",
    ready_rooms_passed_required(before, after),
  )
  proved require kept_ready

  passed_draw = ready_rooms_passed_draw(before, after)
  tx.guard_rule("a ready room has passed all that was drawn or sent back", passed_draw)
  if not tx.skips_proof {
    proved require if before.lists_drawn_tasks() and before.lists_inspected_tasks() { passed_draw }
  }
}

fn ready_rooms_passed_required(before: State, after: State) -> Bool {
  after.jobs.all_changes(before.jobs, (_, was, now) => {
    job = now else return true
    if job.stage is not :ready or was?.stage == Stage.ready { return true }
    before.current_task_ids().all(task_id => {
      not before.must_inspect_in(job, task_id) or job.has_passed(task_id)
    })
  })
}

// Whether this room has passed every safety task that's now on the checklist.
fn State.has_passed_safety(self, job: Job) -> Bool {
  claim result == @is_safe(job)

  @current_task_ids().all(task_id => not @is_safety_task(task_id) or job.has_passed(task_id))
}

// Whether all that this change does to a job is to have it wait for a safety task.
pub fn State.is_held_back(self, was: Job?, now: Job?) -> Bool {
  (some(earlier), some(later)) = (was, now) else return false
  earlier.stage is :ready
    and later == Job { ..earlier, stage: :waiting, since: later.since }
    and not @has_passed_safety(earlier)
}

fn ready_rooms_passed_draw(before: State, after: State) -> Bool {
  after.jobs.all_changes(before.jobs, (id, was, now) => {
    job = now else return true
    if job.stage is not :ready or results_of(was) == results_of(now) { return true }
    picks = before.drawn(id) else return false
    picks.all(pick => job.has_passed(pick.task_id))
      and job.inspections.all(it => it.verdicts.all(verdict => job.has_passed(verdict.task_id)))
  })
}

// Whether this task has passed in this room, and hasn't since been sent back or needed repair.
pub fn Job.has_passed(self, task_id: Str) -> Bool {
  latest = @inspections.last_where(it => it.has_verdict_on(task_id)) else return false
  latest.verdicts.last_where(it => it.task_id == task_id) is some(verdict)
    and verdict.fault is none
    and not verdict.needs_repair
}

pub fn Job.has_verdict_on(self, task_id: Str) -> Bool {
  @inspections.any(inspection => inspection.has_verdict_on(task_id))
}

pub fn Inspection.has_verdict_on(self, task_id: Str) -> Bool {
  @verdicts.any(verdict => verdict.task_id == task_id)
}
