// What inspections have found.
import server/backend { Staff, User }
import ../share/task_details { TaskDetails }
import ./access
import ./account
import ./findings { Finding }
import ./state { Inspection, State, Verdict }

pub data Correction { key task_id: Text, details: TaskDetails, fault: Text }

// One inspection. `passed` and `needed_repair` have the titles of the tasks. A repair's note is
// left out, since only instructors see which task a repair is for.
pub data Report {
  instructor: Text,
  at: Moment,
  passed: List<Text>,
  sent_back: List<Correction>,
  needed_repair: List<Text>,
}

// A job's inspections, newest first.
export query reports(user: User, db: State, id: Text) -> List<Report> {
  access.inspections(user, access.job(db, user, id)).reversed().map(it => report(db, it))
}

// What the latest inspection sent back, which whoever has the room now needs to know.
export query corrections(user: User, db: State, id: Text) -> List<Correction> {
  job = access.job(db, user, id)
  latest = job.inspections.last() else return []
  report(db, latest).sent_back
}

// For an instructor who still has marks for a sheet. `own_findings` is empty unless `is_own`.
pub data SavedSheet {
  room_id: Text,
  instructor: Text,
  at: Moment,
  is_own: Bool,
  own_findings: List<Finding>,
}

// This is none until that round of that job has been saved.
export query saved_sheet(staff: Staff, db: State, id: Text, round: Int) -> SavedSheet? {
  job = try db.jobs.get(id)
  if not (1 <= round <= job.inspections.size) { return none }
  inspection = job.inspections[round - 1]
  is_own = access.has_saved(staff, inspection)
  findings = inspection.verdicts.map(it => Finding {
    task_id: it.task_id,
    fault: it.fault,
    needs_repair: it.needs_repair,
  })

  SavedSheet {
    room_id: job.room_id,
    instructor: account.name_of(db, inspection.instructor_id),
    at: inspection.at,
    is_own,
    own_findings: if is_own { findings } else { [] },
  }
}

pub fn report(db: State, inspection: Inspection) -> Report {
  passes = inspection.verdicts.filter(verdict => verdict.is_pass())
  broken = inspection.verdicts.filter(verdict => verdict.needs_repair)
  Report {
    instructor: account.name_of(db, inspection.instructor_id),
    at: inspection.at,
    passed: passes.map(verdict => Text(details_of(db, verdict).title)),
    sent_back: inspection.verdicts.filter_map(verdict => {
      fault = try verdict.fault
      Correction { task_id: verdict.task_id, details: details_of(db, verdict), fault }
    }),
    needed_repair: broken.map(verdict => Text(details_of(db, verdict).title)),
  }
}

fn details_of(db: State, verdict: Verdict) -> TaskDetails {
  db.tasks.get(verdict.task_id)?.details else panic("a task is never removed")
}
