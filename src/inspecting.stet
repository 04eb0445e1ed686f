// An instructor passes a room's tasks, sends them back, or finds that they need repair. These
// exports take `User` and not `Staff`, since only then does a proof know that the caller is the one
// whom the rules judge.
import calls { Seen }
import server/backend { Tx, User }
import server/private_rows { Private }
import ../share/repair_details { RepairNote }
import ../share/sheet_refusals
import ./access
import ./sheets { Sheet, sheet_for }
import ./state { Finish, Inspection, Job, Repair, Stage, State, Verdict }

pub type Fault = state.Fault

// A task passes if it has no fault and needs no repair. `repair_note` is only used if this opens a
// repair, which it doesn't if the task already has one.
pub data Finding {
  task_id: Text,
  fault: Fault?,
  needs_repair: Bool = false,
  repair_note: RepairNote? = none,
} where not (needs_repair and fault is not none)

// From here on the student can't take the room back, which would let them dodge a miss that they
// saw coming.
export mutation begin(instructor: User, edit db: State, id: Text) {
  job = access.job_to_inspect(db, instructor, id)
  db.jobs.put(id, Job { ..job, inspector_id: job.inspector_id else instructor.id })
}

// This is none unless an inspection has begun.
export query sheet(user: User, db: State, id: Text) -> Sheet? {
  job = access.job(db, user, id)
  if job.inspector_id is none or not access.may_inspect(user, job) { return none }
  sheet_for(db, user, id, job)
}

// `repair_changes` is the room's count from when the instructor began marking, or was last told
// that it had changed. `was_asked` says that they know that someone else began, and chose to go on.
export mutation decide(
  instructor: User,
  edit db: State,
  edit tx: Tx,
  seen: Seen<Sheet>,
  findings: List<Finding>,
  repair_changes: Int,
  was_asked: Bool,
) {
  // The rules start from the saved verdicts, so only this says that they're all that the instructor
  // sent, and no more.
  claim if succeeds {
    db.jobs.row(seen.value.job_id) is some(saved)
      and saved.inspections.last() is some(inspection)
      and are_as_found(inspection.verdicts, findings)
  }

  // Whatever has happened to the sheet, a guest doesn't get a room in which a fault was found.
  claim if succeeds and findings.any(finding => finding.fault is not none) {
    db.jobs.row(seen.value.job_id)?.stage == Stage.correcting
  }

  // Nor one in which something needs repair.
  claim if succeeds and findings.any(finding => finding.needs_repair) {
    db.jobs.row(seen.value.job_id)?.stage is some(:correcting | :awaiting_repair)
  }

  // Nothing is saved on marks from before a repair that the instructor hasn't been told of.
  claim if succeeds {
    (old db).jobs.row(seen.value.job_id) is some(was)
      and (old db).repair_changes(was.room_id) == repair_changes
  }

  // Nor over an inspection that someone else began, without asking.
  claim if succeeds and (old db).jobs.row(seen.value.job_id)?.inspector_id is some(inspector_id) {
    was_asked or inspector_id == instructor.id
  }

  // The rules about records rest on these two.
  spec job_id = seen.value.job_id
  claim if succeeds {
    db.has_faults_as_misses((old db).jobs.row(job_id), db.jobs.row(job_id))
  }

  claim if succeeds {
    every student_id: Text {
      every task_id: Text {
        is_same_record(old db, db, student_id, task_id)
          or (state.has_gained(old db, db, student_id, task_id) is some(gained)
            and (not gained
              or state.is_own_pass(
                (old db).jobs.row(job_id),
                db.jobs.row(job_id),
                student_id,
                task_id,
              )))
      }
    }
  }

  id = seen.value.job_id
  var job = access.job_to_inspect(db, instructor, id)
  finish = job.first_finish else panic("only a finished room is inspected")
  due = sheet_for(db, instructor, id, job)
  check_repairs(db, job, repair_changes)
  check_as_seen(seen, due)

  verdicts = verdicts_on(db, due, findings)
  if not was_asked { access.check_not_begun_by_another(db, instructor, job) }
  spec (before, was, given) = (db, job, verdicts)
  open_repairs(edit db, edit tx, instructor, job.room_id, due, findings)
  prove every room_id: Text {
    if room_id != job.room_id {
      db.is_under_repair(room_id) == before.is_under_repair(room_id)
    }
  }

  stamp = db.new_stamp(tx.now)
  add_to_records(edit db, instructor, job, finish, verdicts, stamp)

  is_first = job.inspections.is_empty()
  job.add_inspection(
    Inspection {
      student_id: if is_first { finish.student_id } else { job.student_id },
      shared_with: if is_first { job.also_finished_by } else { [] },
      instructor_id: instructor.id,
      at: tx.now,
      stamp,
      verdicts,
    },
    db.has_serious_repair(job.room_id),
  )

  prove if findings.any(finding => finding.fault is not none) { job.stage is :correcting }
  prove if findings.any(finding => finding.needs_repair) {
    job.stage is :correcting | :awaiting_repair
  }

  // A room is only ready if all that was on its sheet has passed, and that leaves nothing out.
  prove if job.stage is :ready {
    every task_id: Text {
      if was.has_passed(task_id) or sheets.is_due(before, id, was, task_id) {
        job.has_passed(task_id)
      }
    }
  }

  prove if job.stage is :ready and before.lists_drawn_tasks() and before.drawn(id) is some(picks) {
    every pick in picks { job.has_passed(pick.task_id) }
  }

  prove if job.stage is :ready and before.lists_inspected_tasks() {
    every inspection in job.inspections {
      every verdict in inspection.verdicts { job.has_passed(verdict.task_id) }
    }
  }

  prove if job.stage is :ready { db.is_safe(job) }

  db.jobs.put(id, job)
  prove if before.has_safe_ready_rooms() { db.has_safe_ready_rooms() }
  prove if before.has_stages_that_fit_repairs() and before.has_one_job_per_room() {
    db.has_stages_that_fit_repairs()
  }

  prove every verdict in given { state.fits_repairs(before, db, was.room_id, verdict) }
  prove every verdict in given { db.has_fault_as_miss(was, verdict) }
}

fn check_repairs(db: State, job: Job, known_changes: Int) {
  changes = db.repair_changes(job.room_id)
  if changes != known_changes { fail sheet_refusals.repairs_changed(changes) }
}

fn check_as_seen(seen: Seen<Sheet>, due: Sheet) {
  has_same_repairs = seen.value.has_serious_repair == due.has_serious_repair
    and seen.value.tasks_under_repair == due.tasks_under_repair
  changed = if has_same_repairs { "The tasks to inspect" } else { "This room's repairs" }
  seen.check_unchanged(due, "{changed} have changed. Look through them again.")
}

spec fn are_as_found(verdicts: [Verdict], findings: [Finding]) -> Bool {
  verdicts.size == findings.size and every i in 0..findings.size {
    verdicts[i].task_id == findings[i].task_id
      and verdicts[i].fault == findings[i].fault
      and verdicts[i].needs_repair == findings[i].needs_repair
  }
}

fn verdicts_on(db: State, due: Sheet, findings: [Finding]) -> List<Verdict> {
  claim if succeeds { are_as_found(result, findings) }
  claim if succeeds and findings.any(it => it.fault is not none) {
    result.any(it => it.fault is not none)
  }

  claim if succeeds and findings.any(it => it.needs_repair) { result.any(it => it.needs_repair) }
  claim if succeeds { result.all_distinct(verdict => verdict.task_id) }
  claim if succeeds {
    every verdict in result {
      not (verdict.is_pass() and due.tasks_under_repair.has(verdict.task_id))
    }
  }

  claim if succeeds {
    every check in due.checks {
      any verdict in result { verdict.task_id == check.task_id }
    }
  }

  claim if succeeds {
    every verdict in result { db.tasks.row(verdict.task_id) is not none }
  }

  var verdicts = List<Verdict>()
  for finding in findings {
    if verdicts.any(verdict => verdict.task_id == finding.task_id) {
      fail calls.invalid("Give each task one verdict.")
    }

    verdicts.push(verdict_of(db, due, finding))
  }

  for check in due.checks {
    if not verdicts.any(verdict => verdict.task_id == check.task_id) {
      fail calls.invalid("Either pass “{check.details.title}” or send it back.")
    }
  }

  verdicts
}

// A fault or a repair counts whether or not its task is on the sheet, but only a task that's there
// can pass.
fn verdict_of(db: State, due: Sheet, finding: Finding) -> Verdict {
  Finding { task_id, fault, needs_repair, .. } = finding
  is_pass = fault is none and not needs_repair
  check = due.checks.first_where(it => it.task_id == task_id)
  if not db.tasks.has(task_id) or (check is none and is_pass) {
    fail calls.invalid("That task isn't on the sheet.")
  }

  if is_pass and due.tasks_under_repair.has(task_id) {
    fail calls.invalid("A task can't be passed while its repair is open.")
  }

  reason = check?.reason else if db.is_safety_task(task_id) { :safety } else { :spot_check }
  Verdict { task_id, reason, fault, needs_repair }
}

// Opens a serious repair for each task that needs one, unless it already has one in this room.
fn open_repairs(
  edit db: State,
  edit tx: Tx,
  instructor: User,
  room_id: Str,
  due: Sheet,
  findings: [Finding],
) {
  proved require every task_id in due.tasks_under_repair {
    db.is_task_under_repair(room_id, task_id)
  }

  claim has_only_opened(old db, db, instructor.id, room_id, due)
  claim if succeeds { have_repairs(db, room_id, findings) }

  for done, finding in findings {
    invariant has_only_opened(old db, db, instructor.id, room_id, due)
    invariant have_repairs(db, room_id, findings[..done])

    if not finding.needs_repair or due.tasks_under_repair.has(finding.task_id) { continue }
    note = finding.repair_note else fail calls.invalid("Say what needs repair.")
    db.repairs.insert(tx.new_id(), Repair {
      room_id,
      note,
      severity: :serious,
      task_id: finding.task_id,
      reporter_id: instructor.id,
      reported_at: tx.now,
    })
  }
}

spec fn have_repairs(db: State, room_id: Str, findings: [Finding]) -> Bool {
  every finding in findings {
    if finding.needs_repair { db.is_task_under_repair(room_id, finding.task_id) }
  }
}

spec fn has_only_opened(
  before: State,
  after: State,
  reporter_id: Str,
  room_id: Str,
  due: Sheet,
) -> Bool {
  every id: Text {
    identical(after.repairs.row(id), before.repairs.row(id))
      or (before.repairs.row(id) is none
        and after.repairs.row(id) is some(repair)
        and repair.room_id == room_id
        and repair.reporter_id == reporter_id
        and repair.closed is none
        and repair.task_id is some(task_id)
        and not due.tasks_under_repair.has(task_id))
  }
}

fn add_to_records(
  edit db: State,
  instructor: User,
  job: Job,
  finish: Finish,
  verdicts: [Verdict],
  stamp: Moment,
) {
  proved require job.first_finish == finish and verdicts.all_distinct(it => it.task_id)
  claim if succeeds { has_added(old db, db, job, finish, verdicts, stamp) }
  claim if succeeds { has_added_no_more(old db, db, job, verdicts) }
  claim if succeeds {
    every student_id: Text {
      every task_id: Text {
        is_same_record(old db, db, student_id, task_id)
          or (state.has_gained(old db, db, student_id, task_id) is some(gained)
            and (not gained
              or (finish.student_id == student_id
                and job.also_finished_by.is_empty()
                and any verdict in verdicts { verdict.task_id == task_id and verdict.is_pass() })))
      }
    }
  }

  for done, verdict in verdicts {
    invariant has_added(old db, db, job, finish, verdicts[..done], stamp)
    invariant has_added_no_more(old db, db, job, verdicts[..done])

    add_to_record(edit db, instructor, job, finish, verdict, stamp)
  }
}

spec fn has_added(
  before: State,
  after: State,
  job: Job,
  finish: Finish,
  verdicts: [Verdict],
  stamp: Moment,
) -> Bool {
  every verdict in verdicts {
    every student_id: Text {
      if job.counts_for(verdict, student_id) {
        has_added_to(before, after, student_id, finish, verdict, stamp)
      }
    }
  }
}

spec fn has_added_to(
  before: State,
  after: State,
  student_id: Str,
  finish: Finish,
  verdict: Verdict,
  stamp: Moment,
) -> Bool {
  state.adds_verdict(
    before.record_of(student_id, verdict.task_id),
    after.record_of(student_id, verdict.task_id),
    verdict,
    finish,
    stamp,
  )
}

spec fn is_same_record(before: State, after: State, student_id: Str, task_id: Str) -> Bool {
  identical(after.records.row((student_id, task_id)), before.records.row((student_id, task_id)))
}

spec fn has_added_no_more(before: State, after: State, job: Job, verdicts: [Verdict]) -> Bool {
  every student_id: Text {
    every task_id: Text {
      is_same_record(before, after, student_id, task_id) or any verdict in verdicts {
        verdict.task_id == task_id and job.counts_for(verdict, student_id)
      }
    }
  }
}

// A first look at a task counts for those who finished the room, and a later one for whoever has
// it. A pass earns nothing unless it's a first look at what one student did alone.
fn add_to_record(
  edit db: State,
  instructor: User,
  job: Job,
  finish: Finish,
  verdict: Verdict,
  stamp: Moment,
) {
  proved require job.first_finish == finish
  claim if succeeds {
    every student_id: Text {
      if job.counts_for(verdict, student_id) {
        has_added_to(old db, db, student_id, finish, verdict, stamp)
      }
    }
  }

  claim if succeeds {
    every student_id: Text {
      every task_id: Text {
        is_same_record(old db, db, student_id, task_id)
          or (task_id == verdict.task_id and job.counts_for(verdict, student_id))
      }
    }
  }

  if verdict.needs_repair { return }
  (is_correction, is_pass) = (job.last_verdict(verdict.task_id) is not none, verdict.is_pass())
  student_ids: List<Text> = if is_correction { [job.student_id] } else { job.finisher_ids() }
  if is_pass and (is_correction or student_ids.size > 1) { return }

  for done, student_id in student_ids {
    invariant every id in student_ids[..done] {
      has_added_to(old db, db, id, finish, verdict, stamp)
    }

    invariant every id: Text {
      every task_id: Text {
        is_same_record(old db, db, id, task_id)
          or (task_id == verdict.task_id and student_ids[..done].has(id))
      }
    }

    record = access.record(db, instructor, student_id, verdict.task_id)
    updated = if is_pass { record.after_pass(finish.at) } else { record.after_miss(stamp) }
    db.records.put((student_id, verdict.task_id), Private(student_id, updated))
  }
}
