// What is left to inspect in a room.
import server/backend { User }
import ../share/task_details { TaskDetails }
import ./access
import ./checklist { ListedTask }
import ./draw { Pick, Reason }
import ./state { Job, State }

// If this is a second look at a task, it either `needed_repair`, or `sent_back_for` has the
// instructor's note.
pub data Check {
  key task_id: Text,
  details: TaskDetails,
  reason: Reason,
  sent_back_for: Text?,
  needed_repair: Bool = false,
}

// `round` is 1 for a room's first inspection. `has_serious_repair` is here so that nobody releases
// a room that they meant to leave awaiting repair.
pub data Sheet {
  job_id: Text,
  round: Int,
  checks: List<Check>,
  has_serious_repair: Bool,
  tasks_under_repair: List<Text>,
}

// Whether this task still has to pass before the room is ready.
pub spec fn is_due(db: State, job_id: Str, job: Job, task_id: Str) -> Bool {
  task = db.tasks.row(task_id) else return false
  not job.has_passed(task_id)
    and (job.has_verdict_on(task_id)
      or db.was_drawn(job_id, task_id)
      or (not task.is_retired and db.must_inspect_in(job, task_id)))
}

pub fn sheet_for(db: State, instructor: User, job_id: Str, job: Job) -> Sheet {
  // The sheet has all that's due, and nothing else.
  claim if succeeds {
    every task_id: Text {
      if is_due(db, job_id, job, task_id) {
        any check in result.checks { check.task_id == task_id }
      }
    }
  }

  claim if succeeds {
    every check in result.checks { is_due(db, job_id, job, check.task_id) }
  }

  claim if succeeds {
    every task_id: Text {
      result.tasks_under_repair.has(task_id) == db.is_task_under_repair(job.room_id, task_id)
    }
  }

  claim if succeeds { db.drawn(job_id) is not none }
  claim if succeeds { result.checks.all_distinct(check => check.task_id) }

  picks = access.picks(db, instructor, job_id)
  var checks = List<Check>()
  tasks = checklist.in_order(db)
  for done, task in tasks {
    invariant every earlier in tasks[..done] {
      if is_due(db, job_id, job, earlier.id) {
        any check in checks { check.task_id == earlier.id }
      }
    }

    invariant every check in checks { is_due(db, job_id, job, check.task_id) }

    reason =
      reason_to_check(task, job, picks, was_missed(db, instructor, job, task.id)) else continue
    last = job.last_verdict(task.id)
    checks.push(Check {
      task_id: task.id,
      details: task.details,
      reason,
      sent_back_for: last?.fault,
      needed_repair: last?.needs_repair == true,
    })
  }

  Sheet {
    job_id,
    round: job.inspections.size + 1,
    checks,
    has_serious_repair: db.has_serious_repair(job.room_id),
    tasks_under_repair: db.tasks_under_repair(job.room_id),
  }
}

// Whether anyone who has had the room missed this task last time.
fn was_missed(db: State, instructor: User, job: Job, task_id: Str) -> Bool {
  claim if succeeds {
    (db.is_safety_task(task_id) or result) == db.must_inspect_in(job, task_id)
  }

  job.student_ids().any(id => access.record(db, instructor, id, task_id).was_missed_last_time())
}

fn reason_to_check(
  task: ListedTask,
  job: Job,
  picks: [Pick],
  was_missed_last_time: Bool,
) -> Reason? {
  if job.last_verdict(task.id) is some(verdict) {
    return if verdict.is_pass() { none } else { verdict.reason }
  }

  if picks.first_where(pick => pick.task_id == task.id) is some(pick) { return pick.reason }
  if task.is_retired { return none }

  // The draw went by one student, and a task may have been marked as safety or missed since then.
  if task.details.is_safety { return :safety }
  if was_missed_last_time { :missed_last_time } else { none }
}
