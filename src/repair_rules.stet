// The rules about repairs, and what they mean. These are written apart from the code that reports
// and closes them, so that one slip can't change both. The rules that keep a guest out of a room
// that needs one are in guest_rules.stet.
part of state

// ## Reporting and closing

fn reporting_rules(before: State, after: State, edit tx: saved_state.Tx) {
  repairs_stand =
    after.repairs.all_changes(before.repairs, (_, was, now) => is_opened_or_closed(was, now))
  kept_repairs = tx.keeps_rule("a repair is never edited, reopened or removed", repairs_stand)
  proved require kept_repairs

  // So no repair seems to have been closed before a check-in that came first.
  stamps_closings = after.repairs.all_changes(before.repairs, (_, _, now) => {
    now?.closed is none or now?.closed?.stamp == after.last_stamp
  })

  kept_closings = tx.keeps_rule("a repair is closed with the latest stamp", stamps_closings)
  proved require kept_closings

  names_reporter =
    after.repairs.all_new_values(before.repairs, it => it.reporter_id, id => id == tx.user_id)
  kept_reporter = tx.keeps_rule("a repair says who reported it", names_reporter)
  proved require kept_reporter

  only_own_reports = after.repairs.all_changes(before.repairs, (_, was, now) => {
    before.is_report_in_own_room(was, now, tx.user_id)
  })

  kept_reports = tx.keeps_rule(
    "a student only reports repairs, in their own rooms",
    is_by_desk(tx) or only_own_reports,
  )
  proved require kept_reports

  keeps_repaired_rooms = after.rooms.all_changes(before.rooms, (id, _, now) => {
    now is not none or after.repairs.count_by(it => it.room, id) == 0
  })

  kept_listed = tx.keeps_rule("a repair's room is never removed", keeps_repaired_rooms)
  proved require kept_listed

  names_room =
    after.repairs.all_new_values(before.repairs, it => it.room_id, id => after.rooms.has(id))
  tx.guard_rule("a repair's room is on the list", names_room)
  if not tx.skips_proof {
    proved require if before.has_one_job_per_room() { names_room }
  }
}

// A repair begins open, and all that can then happen to it is that it's closed.
fn is_opened_or_closed(was: Repair?, now: Repair?) -> Bool {
  later = now else return false
  earlier = was else return later.closed is none
  earlier.closed is none and later == Repair { ..earlier, closed: later.closed }
}

// All that a student can do about repairs: report one in a room that they have, while it isn't
// ready.
fn State.is_report_in_own_room(self, was: Repair?, now: Repair?, user_id: Str) -> Bool {
  (none, some(repair)) = (was, now) else return false
  @rooms.get(repair.room_id)?.use is some(:assigned(job_id))
    and @jobs.get(job_id) is some(job)
    and job.student_id == user_id
    and job.stage is not :ready
}

// ## What a repair does to a room, a task and a student

fn repair_effect_rules(before: State, after: State, edit tx: saved_state.Tx) {
  stays_for_repair = after.jobs.all_changes(before.jobs, (_, was, now) => {
    was?.stage != Stage.awaiting_repair or was == now or is_moved_by_repair(before, after, was, now)
  })

  kept_awaiting =
    tx.keeps_rule("a room awaits repair until its last serious one is closed", stays_for_repair)
  proved require kept_awaiting

  kept_repaired = tx.keeps_rule(
    "a room is only released after its serious repairs are closed",
    releases_follow_repairs(before, after),
  )
  proved require kept_repaired

  kept_marks = tx.keeps_rule(
    "a task that needs repair can't pass until that's closed",
    verdicts_fit_repairs(before, after),
  )
  proved require kept_marks

  kept_single =
    tx.keeps_rule("a task gets no second open repair", opens_no_second_repair(before, after))
  proved require kept_single

  kept_fair =
    tx.keeps_rule("a repair changes no record or draw", repairs_spare_students(before, after))
  proved require kept_fair
}

// Whether all that this change does to a job is to have a ready room await a serious repair, or to
// put it in the queue as its last one is closed. If that was closed while the room had a guest, it
// joins the queue as the check-in is undone.
fn is_moved_by_repair(before: State, after: State, was: Job?, now: Job?) -> Bool {
  (some(earlier), some(later)) = (was, now) else return false
  is_due = match (earlier.stage, later.stage) {
    (:ready, :awaiting_repair) => after.has_serious_repair(later.room_id)
    (:awaiting_repair, :waiting) =>
      before.has_serious_repair(later.room_id) and not after.has_serious_repair(later.room_id)
    (:ready, :waiting) => before.rooms.get(later.room_id)?.check_in is some(check_in)
      and before.was_repaired_since(later.room_id, check_in)
      and not after.has_serious_repair(later.room_id)
    else => false
  }

  is_due and later == Job { ..earlier, stage: later.stage, since: later.since }
}

// This looks at both ends of the change, so the last repair was closed before the instructor
// released the room, and not along with that.
fn releases_follow_repairs(before: State, after: State) -> Bool {
  after.jobs.all_changes(before.jobs, (_, was, now) => {
    job = now else return true
    job.stage is not :ready
      or was?.stage == Stage.ready
      or not (before.has_serious_repair(job.room_id) or after.has_serious_repair(job.room_id))
  })
}

// A task that needs repair then has an open one, and a task that has an open one doesn't pass.
fn verdicts_fit_repairs(before: State, after: State) -> Bool {
  after.jobs.all_changes(before.jobs, (_, was, now) => {
    (some(job), some(inspection)) = (was, new_inspection(was, now)) else return true
    inspection.verdicts.all(verdict => fits_repairs(before, after, job.room_id, verdict))
  })
}

pub fn fits_repairs(before: State, after: State, room_id: Str, verdict: Verdict) -> Bool {
  if verdict.needs_repair {
    return after.tasks_under_repair(room_id).has(verdict.task_id)
  }

  verdict.fault is not none or not before.tasks_under_repair(room_id).has(verdict.task_id)
}

fn opens_no_second_repair(before: State, after: State) -> Bool {
  after.repairs.all_changes(before.repairs, (_, was, now) => {
    (none, some(repair)) = (was, now) else return true
    task_id = repair.task_id else return true
    not before.tasks_under_repair(repair.room_id).has(task_id)
  })
}

// Whatever the other rules say, nobody gains or loses by a repair. No draw changes along with one,
// and a record only changes if its task is passed or sent back.
fn repairs_spare_students(before: State, after: State) -> Bool {
  keeps_draws = after.repairs.all_changes(before.repairs, (_, _, _) => false)
    or after.draws.all_changes(before.draws, (_, _, _) => false)
  keeps_draws and after.records.all_changes(before.records, ((_, task_id), _, _) => {
    has_no_result = after.jobs.all_changes(before.jobs, (_, was, now) => {
      inspection = new_inspection(was, now) else return true
      inspection.verdicts.all(it => it.task_id != task_id or it.needs_repair)
    })

    not has_no_result
  })
}
