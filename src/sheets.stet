// What is left to inspect in a room.
import server/backend { User }
import ../share/task_details { TaskDetails }
import ../share/trust { Record }
import ./access
import ./checklist { ListedTask }
import ./draw { Candidate, Pick, Reason }
import ./state { Job, State }

// `sent_back_for` is the instructor's note, if this is a second look at a task.
pub data Check { key task_id: Text, details: TaskDetails, reason: Reason, sent_back_for: Text? }

// `round` is 1 for a room's first inspection.
pub data Sheet { job_id: Text, round: Int, checks: List<Check> }

pub fn sheet_for(db: State, instructor: User, job_id: Str, job: Job) -> Sheet {
  claim if succeeds and job.first_finish is some(first) {
    every task_id in db.current_task_ids() {
      if db.must_inspect(first.student_id, task_id) {
        job.has_passed(task_id) or any check in result.checks { check.task_id == task_id }
      }
    }
  }

  picks = access.picks(db, instructor, job_id)
  finish = job.first_finish else panic("only a finished room is inspected")
  var checks = List<Check>()
  tasks = checklist.in_order(db)
  for done, task in tasks {
    invariant every earlier in tasks[..done] {
      if not earlier.is_retired
          and (earlier.details.is_safety or db.missed_last_time(finish.student_id, earlier.id)) {
        job.has_passed(earlier.id) or any check in checks { check.task_id == earlier.id }
      }
    }

    record = access.record(db, instructor, finish.student_id, task.id)
    reason = reason_to_check(task, job, picks, record) else continue
    sent_back_for = job.last_verdict(task.id)?.fault
    checks.push(Check { task_id: task.id, details: task.details, reason, sent_back_for })
  }

  Sheet { job_id, round: job.inspections.size + 1, checks }
}

fn reason_to_check(task: ListedTask, job: Job, picks: [Pick], record: Record) -> Reason? {
  if job.last_verdict(task.id) is some(verdict) {
    return if verdict.fault is none { none } else { verdict.reason }
  }

  if picks.first_where(pick => pick.task_id == task.id) is some(pick) { return pick.reason }
  if task.is_retired { return none }

  // Since the draw, this task may have been marked as safety, or missed in another room.
  Candidate { task_id: task.id, is_safety: task.details.is_safety, record }.required_reason()
}
