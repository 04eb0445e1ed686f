// An instructor passes a room's tasks, sends them back, or finds that they need repair. These
// exports take `User` and not `Staff`, since only then does a proof know that the caller is the one
// whom the rules judge.
import calls { Seen }
import server/backend { Tx, User }
import ../share/sheet_refusals
import ./access
import ./findings { are_as_found, Finding, verdicts_on }
import ./found_repairs { open_repairs }
import ./records { add_to_records, has_only_gained_if }
import ./sheets { Sheet, sheet_for }
import ./state { Inspection, Job, Stage, State, Verdict }

// From here on the student can't take the room back, which would let them dodge a miss that they
// saw coming.
export mutation begin(instructor: User, edit db: State, id: Text) {
  job = access.job_to_inspect(db, instructor, id)
  db.jobs.put(id, Job { ..job, inspector_id: job.inspector_id else instructor.id })
}

// This is none unless an inspection has begun.
export query sheet(user: User, db: State, id: Text) -> Sheet? {
  job = access.job(db, user, id)
  if job.inspector_id is none or not access.may_inspect(user, job) { return none }
  sheet_for(db, user, id, job)
}

// `repair_changes` is the room's count from when the instructor began marking, or was last told
// that it had changed. `was_asked` says that they know that someone else began, and chose to go on.
export mutation decide(
  instructor: User,
  edit db: State,
  edit tx: Tx,
  seen: Seen<Sheet>,
  findings: List<Finding>,
  repair_changes: Int,
  was_asked: Bool,
) {
  spec job_id = seen.value.job_id

  // The rules start from the saved verdicts, so only this says that they're all that the instructor
  // sent, and no more.
  claim if succeeds {
    db.jobs.row(job_id) is some(saved)
      and saved.inspections.last() is some(inspection)
      and are_as_found(inspection.verdicts, findings)
  }

  // Whatever has happened to the sheet, a guest doesn't get a room in which a fault was found.
  claim if succeeds and findings.any(finding => finding.fault is not none) {
    db.jobs.row(job_id)?.stage == Stage.correcting
  }

  // Nor one in which something needs repair.
  claim if succeeds and findings.any(finding => finding.needs_repair) {
    db.jobs.row(job_id)?.stage is some(:correcting | :awaiting_repair)
  }

  // Nothing is saved on marks from before a repair that the instructor hasn't been told of.
  claim if succeeds {
    (old db).jobs.row(job_id) is some(was)
      and (old db).repair_changes(was.room_id) == repair_changes
  }

  // Nor over an inspection that someone else began, without asking.
  claim if succeeds and (old db).jobs.row(job_id)?.inspector_id is some(inspector_id) {
    was_asked or inspector_id == instructor.id
  }

  // For the rule "what's sent back is missed last time".
  claim if succeeds {
    db.has_faults_as_misses((old db).jobs.row(job_id), db.jobs.row(job_id))
  }

  // For the rule "trust comes only from one's own work".
  claim if succeeds {
    has_only_gained_if(old db, db, (student_id, task_id) => {
      state.is_own_pass((old db).jobs.row(job_id), db.jobs.row(job_id), student_id, task_id)
    })
  }

  id = seen.value.job_id
  job = access.job_to_inspect(db, instructor, id)
  due = sheet_for(db, instructor, id, job)
  check_repairs(db, job, repair_changes)
  check_as_seen(seen, due)
  verdicts = verdicts_on(db, due, findings)
  if not was_asked { access.check_not_begun_by_another(db, instructor, job) }

  open_repairs(edit db, edit tx, instructor, job.room_id, due, findings)
  save_inspection(edit db, instructor, id, job, verdicts, tx.now)
}

// Adds the verdicts to the job and to its students' records. Any repairs that they call for have to
// be open already, since those decide whether the room is ready.
fn save_inspection(
  edit db: State,
  instructor: User,
  id: Str,
  take job: Job,
  take verdicts: List<Verdict>,
  now: Moment,
) {
  proved require verdicts.all_distinct(it => it.task_id)
  proved require db.is_under_repair(job.room_id) or verdicts.all(it => not it.needs_repair)

  finish = job.first_finish else panic("only a finished room is inspected")
  stamp = db.new_stamp(now)
  add_to_records(edit db, instructor, job, finish, verdicts, stamp)

  is_first = job.inspections.is_empty()
  job.add_inspection(
    Inspection {
      student_id: if is_first { finish.student_id } else { job.student_id },
      shared_with: if is_first { job.also_finished_by } else { [] },
      instructor_id: instructor.id,
      at: now,
      stamp,
      verdicts,
    },
    db.has_serious_repair(job.room_id),
  )

  db.jobs.put(id, job)
}

fn check_repairs(db: State, job: Job, known_changes: Int) {
  changes = db.repair_changes(job.room_id)
  if changes != known_changes { fail sheet_refusals.repairs_changed(changes) }
}

fn check_as_seen(seen: Seen<Sheet>, due: Sheet) {
  has_same_repairs = seen.value.has_serious_repair == due.has_serious_repair
    and seen.value.tasks_under_repair == due.tasks_under_repair
  changed = if has_same_repairs { "The tasks to inspect" } else { "This room's repairs" }
  seen.check_unchanged(due, "{changed} have changed. Look through them again.")
}
