// What's broken in the rooms.
import calls
import server/backend { Tx, User }
import ../share/repair_details { RepairNote, Severity }
import ./access
import ./account
import ./roles { Role }
import ./state { Closing, Job, Repair, Stage, State, Use }

// `reporter` and `task` are only there for instructors.
pub data ListedRepair {
  key id: Text,
  number: Text,
  note: Text,
  severity: Severity,
  reported_at: Moment,
  closed_at: Moment?,
  reporter: Text?,
  task: Text?,
}

// `closed` has those that were closed last, newest first.
pub data RepairLists { open: List<ListedRepair>, closed: List<ListedRepair> }

const closed_count = 20

export query list(user: User, db: State) -> RepairLists {
  access.check_duty(user, :front_desk)
  closed_ids = db.repairs.all_by(it => it.closed).reversed().limit(closed_count).keys()
  RepairLists {
    open: by_urgency(db, user, db.repairs.all_by(it => it.open).keys()),
    closed: closed_ids.map(id => listing(db, user, id)),
  }
}

// The open repairs of a job's room. There are none to show once the room has moved on.
export query for_job(user: User, db: State, id: Text) -> List<ListedRepair> {
  room_id = access.job(db, user, id).room_id
  if access.room(db, room_id).use != Use.assigned(id) { return [] }
  by_urgency(db, user, db.repairs.all_with_key(it => it.open, room_id).keys())
}

// What an instructor has to know of a room's serious repairs before they release it. `repaired`
// has those that were closed since its last inspection was saved, in any preparation.
pub data SheetRepairs { changes: Int, repaired: List<ListedRepair> }

// This is none for anyone who can't inspect the job.
export query for_sheet(user: User, db: State, id: Text) -> SheetRepairs? {
  claim if succeeds and result is some(shown) and db.jobs.row(id) is some(job) {
    every repair_id: Text {
      if db.repairs.row(repair_id) is some(repair) and is_unchecked(db, job.room_id, repair) {
        any listed in shown.repaired { listed.id == repair_id and listed.note == repair.note }
      }
    }
  }

  claim if succeeds and user.role < Role.instructor.rank() { result is none }

  job = access.job(db, user, id)
  if not access.may_inspect(user, job) { return none }
  SheetRepairs {
    changes: db.repair_changes(job.room_id),
    repaired: repaired_ids(db, job.room_id).map(it => listing(db, user, it)),
  }
}

// Oldest first.
fn repaired_ids(db: State, room_id: Str) -> List<Text> {
  claim every id: Text {
    if db.repairs.row(id) is some(repair) and is_unchecked(db, room_id, repair) { result.has(id) }
  }

  inspected = last_inspected(db, room_id)
  db.repairs.all_with_key(it => it.room, room_id).keys().filter(id => {
    db.repairs.get(id) is some(repair)
      and repair.severity is :serious
      and repair.closed is some(closing)
      and not (inspected is some(stamp) and closing.stamp <= stamp)
  })
}

// The stamp of a room's last inspection. It's none if there hasn't been one, or if an older build
// saved it without a stamp, which was before there were repairs.
fn last_inspected(db: State, room_id: Str) -> Moment? {
  claim if result is not none {
    any id: Text {
      db.jobs.row(id) is some(job)
        and job.room_id == room_id
        and job.inspections.last()?.stamp == result
    }
  }

  for row in db.jobs.all_with_key(it => it.room, room_id).reversed() {
    if row.value().inspections.last() is some(latest) { return latest.stamp }
  }

  none
}

// Whether this is a serious repair in this room that was closed after every inspection there.
spec fn is_unchecked(db: State, room_id: Str, repair: Repair) -> Bool {
  closing = repair.closed else return false
  repair.room_id == room_id and repair.severity is :serious and every id: Text {
    if db.jobs.row(id) is some(job) and job.room_id == room_id {
      every inspection in job.inspections {
        if inspection.stamp is some(stamp) { stamp < closing.stamp }
      }
    }
  }
}

// Serious before minor, and then oldest first.
fn by_urgency(db: State, user: User, ids: [Text]) -> List<ListedRepair> {
  ids.sorted().map(id => listing(db, user, id)).sorted_by(it => it.severity is :minor)
}

fn listing(db: State, user: User, id: Str) -> ListedRepair {
  repair = db.repairs.get(id) else panic("that's the id of a saved repair")
  (reporter_id, task_id) = access.repair_origin(user, repair)
  ListedRepair {
    id,
    number: access.room(db, repair.room_id).number,
    note: repair.note,
    severity: repair.severity,
    reported_at: repair.reported_at,
    closed_at: repair.closed?.at,
    reporter: reporter_id.map(it => account.name_of(db, it)),
    task: task_id.map(
      it => Text(db.tasks.get(it)?.details.title else panic("a task is never removed"))
    ),
  }
}

// Returns the new repair's id.
export mutation report(
  user: User,
  edit db: State,
  edit tx: Tx,
  room_id: Text,
  note: RepairNote,
  severity: Severity,
) -> Text {
  _ = access.room_to_report(db, user, room_id)
  id = tx.new_id()
  db.repairs.insert(id, Repair {
    room_id,
    note,
    severity,
    reporter_id: user.id,
    reported_at: tx.now,
  })

  if severity is :serious { move_job(edit db, room_id, :ready, :awaiting_repair, tx.now) }
  id
}

// A repair is never edited, so its id is all that the decision depends on.
export mutation close(user: User, edit db: State, edit tx: Tx, id: Text) {
  access.check_duty(user, :front_desk)
  repair = db.repairs.get(id) else fail calls.not_found("There's no such repair.")
  if repair.closed is not none { return }
  closed = Closing { at: tx.now, stamp: db.new_stamp(tx.now) }
  db.repairs.put(id, Repair { ..repair, closed })
  if repair.severity is :serious and not db.has_serious_repair(repair.room_id) {
    move_job(edit db, repair.room_id, :awaiting_repair, :waiting, tx.now)
  }
}

// A room at any other stage, or with no job, is left as it is.
fn move_job(edit db: State, room_id: Str, from: Stage, to: Stage, now: Moment) {
  proved require from.is_at_rest()

  :assigned(job_id) = access.room(db, room_id).use else return
  job = db.job_of_room(room_id, job_id)
  if job.stage == from { db.jobs.put(job_id, Job { ..job, stage: to, since: now }) }
}
