// What an instructor sends for each task, and the verdicts that are saved for it.
import calls
import ../share/repair_details { RepairNote }
import ./sheets { Sheet }
import ./state { State, Verdict }

pub type Fault = state.Fault

// A task passes if it has no fault and needs no repair. `repair_note` is only used if this opens a
// repair, which it doesn't if the task already has one.
pub data Finding {
  task_id: Text,
  fault: Fault?,
  needs_repair: Bool = false,
  repair_note: RepairNote? = none,
} where not (needs_repair and fault is not none)

pub fn verdicts_on(db: State, due: Sheet, findings: [Finding]) -> List<Verdict> {
  claim if succeeds { are_as_found(result, findings) }
  claim if succeeds and findings.any(it => it.fault is not none) {
    result.any(it => it.fault is not none)
  }

  claim if succeeds and findings.any(it => it.needs_repair) { result.any(it => it.needs_repair) }
  claim if succeeds { result.all_distinct(verdict => verdict.task_id) }
  claim if succeeds {
    every verdict in result {
      not (verdict.is_pass() and due.tasks_under_repair.has(verdict.task_id))
    }
  }

  claim if succeeds {
    every check in due.checks {
      any verdict in result { verdict.task_id == check.task_id }
    }
  }

  claim if succeeds {
    every verdict in result { db.tasks.row(verdict.task_id) is not none }
  }

  var verdicts = List<Verdict>()
  for finding in findings {
    if verdicts.any(verdict => verdict.task_id == finding.task_id) {
      fail calls.invalid("Give each task one verdict.")
    }

    verdicts.push(verdict_of(db, due, finding))
  }

  for check in due.checks {
    if not verdicts.any(verdict => verdict.task_id == check.task_id) {
      fail calls.invalid("Either pass “{check.details.title}” or send it back.")
    }
  }

  verdicts
}

// A fault or a repair counts whether or not its task is on the sheet, but only a task that's there
// can pass.
fn verdict_of(db: State, due: Sheet, finding: Finding) -> Verdict {
  Finding { task_id, fault, needs_repair, .. } = finding
  is_pass = fault is none and not needs_repair
  check = due.checks.first_where(it => it.task_id == task_id)
  if not db.tasks.has(task_id) or (check is none and is_pass) {
    fail calls.invalid("That task isn't on the sheet.")
  }

  if is_pass and due.tasks_under_repair.has(task_id) {
    fail calls.invalid("A task can't be passed while its repair is open.")
  }

  reason = check?.reason else if db.is_safety_task(task_id) { :safety } else { :spot_check }
  Verdict { task_id, reason, fault, needs_repair }
}

pub spec fn are_as_found(verdicts: [Verdict], findings: [Finding]) -> Bool {
  verdicts.size == findings.size and every i in 0..findings.size {
    verdicts[i].task_id == findings[i].task_id
      and verdicts[i].fault == findings[i].fault
      and verdicts[i].needs_repair == findings[i].needs_repair
  }
}
