// A ready room that hasn't passed a safety task goes back in the queue for inspection.
import server/rules
import ../share/held_rooms
import ./state { database, Job, State, Use }

// Every change to the tasks ends with this. It takes the number of rooms that the instructor agreed
// to, and not just a yes, since more may have become ready while they were being asked.
pub fn as_agreed(edit db: State, now: Moment, agreed_count: Int) {
  count = hold_back(edit db, now)
  if count > 0 and count != agreed_count { fail held_rooms.refusal(count) }
}

// An older build left rooms ready when it was given a new safety task.
pub fn catch_up() {
  database.change(rules.no_caller(), (db, tx) => { _ = hold_back(edit db, tx.now) })
}

// Returns how many rooms it held back.
fn hold_back(edit db: State, now: Moment) -> Int {
  claim db.has_safe_ready_rooms()
  claim has_only_held_back(old db, db)

  safety_ids = safety_task_ids(db)
  room_ids = db.rooms.all().keys()
  var count = 0
  for done, room_id in room_ids {
    invariant has_only_held_back(old db, db)
    invariant every id in room_ids[..done] { db.is_safe_if_ready(db.rooms.row(id)) }

    // A job stays ready once its room has moved on, so this starts from the rooms.
    some(:assigned(job_id)) = db.rooms.get(room_id)?.use else continue
    job = db.job_of_room(room_id, job_id)
    if job.stage is not :ready or has_passed_all(job, safety_ids) { continue }
    db.jobs.put(job_id, Job { ..job, stage: :waiting, since: now })
    count += 1
  }

  count
}

// Whether this room has passed every safety task that's now on the checklist.
pub fn may_stay_ready(db: State, job: Job) -> Bool {
  claim result == db.is_safe(job)

  has_passed_all(job, safety_task_ids(db))
}

fn safety_task_ids(db: State) -> List<Text> {
  db.current_task_ids().filter(id => db.is_safety_task(id))
}

// This doesn't call `Job.has_passed`, which the rules use to judge it.
fn has_passed_all(job: Job, task_ids: [Text]) -> Bool {
  task_ids.all(id => job.last_verdict(id) is some(verdict) and verdict.is_pass())
}

spec fn has_only_held_back(before: State, after: State) -> Bool {
  every id: Text {
    identical(after.jobs.row(id), before.jobs.row(id))
      or (before.is_held_back(before.jobs.row(id), after.jobs.row(id))
        and before.jobs.row(id) is some(job)
        and before.rooms.row(job.room_id)?.use == Use.assigned(id))
  }
}
